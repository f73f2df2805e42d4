// The almanac, with the wheel of years beside its pages.
import widgets/tabs
import ../rules/almanac { Almanac }
import ../rules/animals { Animal }
import ../rules/party { Guest }
import ../rules/person { Person, pair_of }
import ./chapter { Chapter }
import ./chronicle_page { ChroniclePage }
import ./frontispiece { Frontispiece }
import ./pair_page { PairPage }
import ./party_page { Bookmark, PartyPage }
import ./replay { Replay }
import ./year_page { YearPage }

// `opens_at` and `people` only say how it begins.
pub view Book(almanac: Almanac, hero: Animal, opens_at: Chapter, people: (Person, Person)) {
  var chapter = opens_at
  var one = people.0
  var another = people.1
  var shown = hero
  var cited: Int? = none

  // "The party" leaves this here while its pair is read. Any other chapter loses the place.
  var bookmark: Bookmark? = none

  live pair = pair_of(almanac, @one, @another)

  fn turn_to(next: Chapter) {
    if next is :years | :race { @bookmark = none }
    @chapter = next
  }

  fn turn_to_year(animal: Animal) {
    @shown = animal
    turn_to(:years)
  }

  fn turn_to_pair() {
    turn_to(:pair)
    pair_page.focus_first_year()
  }

  fn read_for(first: Guest, second: Guest) {
    (@one, @another) = (first.person(), second.person())
    turn_to(:pair)
    pair_page.scroll_to_verdict()
  }

  <main class="book">
    <Frontispiece
      almanac={almanac}
      chapter={@chapter}
      shown={@shown}
      people={[@one, @another]}
      pair={@pair}
      on.pick={turn_to_year(value)}
    />
    <div id="pages" class="pages">
      <tabs.Tabs
        id="chapters"
        aria-label="Chapters"
        items={Chapter.all}
        selected={@chapter}
        on.select={turn_to(value)}
      >
        view label(chapter) { {chapter.title} }
      </tabs.Tabs>
      <tabs.Panel id="chapters" class="paper light">
        match @chapter {
          :years => {
            <YearPage
              key={@shown}
              almanac={almanac}
              animal={@shown}
              is_hero={@shown == hero}
              on.cite={@cited = value}
            />
            <p class="onward">
              <button class="primary" on.click={turn_to_pair()}>"Read it for two friends"</button>
            </p>
          }
          :pair => <PairPage
            almanac={almanac}
            one={edit @one}
            another={edit @another}
            pair={@pair}
            on.cite={@cited = value}
          />
          :party => <PartyPage
            almanac={almanac}
            bookmark={edit @bookmark}
            on.cite={@cited = value}
            on.pair={read_for(value.0, value.1)}
          />
          :race => <ChroniclePage chronicle={almanac.chronicle} on.cite={@cited = value}/>
        }
      </tabs.Panel>
    </div>
    if @cited is some(verse) {
      <Replay chronicle={almanac.chronicle} from={verse} on.close={@cited = none}/>
    }
  </main>
}

pub fn scroll_to_pages() { Window.scroll_to("pages") }
