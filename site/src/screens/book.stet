// The almanac, with the wheel of years beside its pages.
import widgets/tabs
import ../art/wheel { Wheel }
import ../on_show
import ../opened_link
import ../rules/almanac { Almanac }
import ../rules/animals { Animal }
import ../rules/party { Guest }
import ../rules/person { pair_of }
import ./chronicle_page { ChroniclePage }
import ./pair_page { PairPage }
import ./party_page { Bookmark, PartyPage }
import ./replay { Replay }
import ./year_page { YearPage }

table Chapter | title: Str {
  years       | "The years"
  pair        | "Read for two"
  party       | "The party"
  race        | "The race"
}

pub view Book(almanac: Almanac, hero: Animal) {
  var one = opened_link.people_to_read().0
  var another = opened_link.people_to_read().1
  var chapter = if opened_link.has_party {
    Chapter.party
  } else if @one.year.is_empty() {
    Chapter.years
  } else {
    Chapter.pair
  }

  var shown = hero
  var cited: Int? = none

  // "The party" leaves this here while its pair is read. Any other chapter loses the place.
  var bookmark: Bookmark? = none

  live signs = [@one, @another].filter_map(it => it.animal(almanac.cycle))
  live pair = pair_of(almanac, @one, @another)
  live guest_signs = on_show.party.guests.map(guest => almanac.cycle.animal_of(guest.year))
  live lit: List<Animal> = match @chapter {
    :years => [@shown]
    :pair => if @pair is some(found) { found.verdict.cast() } else { @signs }
    :party => Animal.all.filter(animal => @guest_signs.has(animal))
    :race => []
  }

  // A link opens at its party or its verdict, which on a phone are below the wheel.
  task show_what_is_linked {
    await next_draw()
    if @chapter == :party {
      Window.scroll_to("pages")
    } else if @pair is not none {
      Window.scroll_into_view("verdict")
    }
  }

  fn turn_to(next: Chapter) {
    if next is :years | :race { @bookmark = none }
    @chapter = next
  }

  fn turn_to_year(animal: Animal) {
    @shown = animal
    turn_to(:years)
  }

  fn turn_to_pair() {
    turn_to(:pair)
    Window.focus("first-year")
  }

  fn read_for(first: Guest, second: Guest) {
    (@one, @another) = (first.person(), second.person())
    turn_to(:pair)
    Window.scroll_into_view("verdict")
  }

  <main class="book">
    <div class="frontispiece">
      <h1 tabindex="-1" autofocus>"The Almanac of {almanac.cycle.first_year}"</h1>
      <Wheel almanac={almanac} lit={@lit} on.pick={turn_to_year(value)}/>
      <p class="legend">
        <span class="warm">"parted as friends"</span>
        <span class="bitter">"parted badly"</span>
      </p>
    </div>
    <div id="pages" class="pages">
      <tabs.Tabs
        id="chapters"
        aria-label="Chapters"
        items={Chapter.all}
        selected={@chapter}
        on.select={turn_to(value)}
      >
        view label(chapter) { {chapter.title} }
      </tabs.Tabs>
      <tabs.Panel id="chapters" class="paper light">
        match @chapter {
          :years => {
            <YearPage
              key={@shown}
              almanac={almanac}
              animal={@shown}
              is_hero={@shown == hero}
              on.cite={@cited = value}
            />
            <p class="onward">
              <button class="primary" on.click={turn_to_pair()}>"Read it for two friends"</button>
            </p>
          }
          :pair => <PairPage
            almanac={almanac}
            one={edit @one}
            another={edit @another}
            pair={@pair}
            on.cite={@cited = value}
          />
          :party => <PartyPage
            almanac={almanac}
            bookmark={edit @bookmark}
            on.cite={@cited = value}
            on.pair={read_for(value.0, value.1)}
          />
          :race => <ChroniclePage chronicle={almanac.chronicle} on.cite={@cited = value}/>
        }
      </tabs.Panel>
    </div>
    if @cited is some(verse) {
      <Replay chronicle={almanac.chronicle} from={verse} on.close={@cited = none}/>
    }
  </main>
}
