// The almanac, with the wheel of years beside its pages.
import ../art/wheel { Wheel }
import ../rules/almanac { Almanac }
import ../rules/animals { Animal }
import ./year_page { YearPage }

pub view Book(almanac: Almanac, hero: Animal) {
  var shown = hero

  <main class="book">
    <div class="frontispiece">
      <h1 tabindex="-1" autofocus>"The Almanac of {almanac.cycle.first_year}"</h1>
      <Wheel almanac={almanac} lit={[@shown]} on.pick={@shown = value}/>
      <p class="legend">
        <span class="warm">"parted as friends"</span>
        <span class="bitter">"parted badly"</span>
      </p>
    </div>
    <article class="paper light">
      <YearPage key={@shown} almanac={almanac} animal={@shown} is_hero={@shown == hero}/>
    </article>
  </main>
}
