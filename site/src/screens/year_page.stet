// The almanac's page for one animal's years.
import ../art/faces { Portrait }
import ../rules/almanac { Almanac }
import ../rules/animals { Animal }
import ../rules/traits
import ../words/horoscopes
import ../words/verses
import ./trait_entry { TraitEntry }

const leading_traits = 3

// The page lists the coming year, and enough before it for anyone's grandmother.
const cycles_listed = 9

pub view YearPage(almanac: Almanac, animal: Animal, is_hero: Bool, on.cite: Int) {
  live character = traits.character(almanac, animal)
  live split = min(leading_traits, @character.size)
  live coming_year = almanac.cycle.year_of(animal, almanac.cycle.first_year)

  <header>
    <span class="medallion"><Portrait animal={animal}/></span>
    <div>
      <p class="placing">
        "{verses.ordinal(almanac.cycle.rank_of(animal))} ashore"
        if is_hero { " · the hero of this race" }
      </p>
      <h2>"The Year of the {animal.title}"</h2>
      <ul class="years">
        for back in reverse 0..cycles_listed { <li>{@coming_year - 12 * back}</li> }
      </ul>
    </div>
  </header>
  <p class="summary">"Those born in these years are {horoscopes.summary(@character[..@split])}."</p>
  for found in @character[..@split] key found.quality {
    <TraitEntry chronicle={almanac.chronicle} found={found} on.cite={on.cite(value)}/>
  }
  if @split < @character.size {
    <details>
      <summary>"They are also {horoscopes.summary(@character[@split..])}"</summary>
      for found in @character[@split..] key found.quality {
        <TraitEntry chronicle={almanac.chronicle} found={found} on.cite={on.cite(value)}/>
      }
    </details>
  }
}
