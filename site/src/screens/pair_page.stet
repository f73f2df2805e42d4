// The almanac's reading for two birth years.
import ../art/faces { Portrait }
import ../art/moons { Moons }
import ../rules/almanac { Almanac }
import ../rules/animals { Animal }
import ../rules/person { Pair, Person }
import ../rules/traits
import ../sharing
import ../words/readings
import ./trait_entry { TraitEntry }
import ./verse { Citations }

pub view PairPage(
  almanac: Almanac,
  edit one: Person,
  edit another: Person,
  pair: Pair?,
  on.cite: Int,
) {
  <div class="people">
    <PersonFields almanac={almanac} person={edit @one} which="First" id="first-year"/>
    <PersonFields almanac={almanac} person={edit @another} which="Second" id="second-year"/>
  </div>
  <div aria-live="polite">
    if pair is some(found) {
      <Reading almanac={almanac} pair={found} on.cite={on.cite(value)}/>
      <p class="send">
        <button class="primary" on.click={sharing.share_reading(@one, @another)}>
          "Copy a link to this reading"
        </button>
      </p>
    } else {
      <p class="invitation">
        "Give two birth years, and the almanac will say how those people get along."
      </p>
    }
  </div>
}

pub fn focus_first_year() { Window.focus("first-year") }

pub fn scroll_to_verdict() { Window.scroll_into_view("verdict") }

view PersonFields(almanac: Almanac, edit person: Person, which: Str, id: HtmlName) {
  live animal = @person.animal(almanac.cycle)

  <div class="person">
    <span class="medallion">
      if @animal is some(animal) {
        <Portrait animal={animal}/>
      } else {
        <span class="unknown" aria-hidden="true">"?"</span>
      }
    </span>
    <p class="sign" role="status">
      if @animal is some(animal) {
        "Year of the {animal.title}"
      } else if not @person.year.is_blank() {
        "Four digits, like 1994"
      }
    </p>
    <label class="field">
      "Birth year"
      <input
        id={id}
        aria-label="{which} person’s birth year"
        inputmode="numeric"
        autocomplete="off"
        value={edit @person.year}
      />
    </label>
    <label class="field">
      "Name"
      <input
        aria-label="{which} person’s name"
        placeholder="optional"
        maxlength="30"
        autocomplete="off"
        value={edit @person.name}
      />
    </label>
  </div>
}

view Reading(almanac: Almanac, pair: Pair, on.cite: Int) {
  verdict = pair.verdict
  (first, second) = (pair.first.called(verdict.first), pair.second.called(verdict.second))

  <section id="verdict" class="verdict">
    <Moons count={verdict.bond.harmony}/>
    <h2>{readings.title(verdict.bond)}</h2>
    <p class="forecast">{readings.forecast(verdict.bond, first, second)}</p>
  </section>
  <section class="grounds">
    <h3>"Because of the race"</h3>
    <p>{readings.history(verdict)}</p>
    <Citations
      chronicle={almanac.chronicle}
      cited={verdict.verses.sorted()}
      on.cite={on.cite(value)}
    />
  </section>
  if verdict.bond == :mirror {
    <Temper almanac={almanac} animal={verdict.first} subject="Both are" on.cite={on.cite(value)}/>
  } else {
    for (who, animal) in [(pair.first, verdict.first), (pair.second, verdict.second)] key animal {
      <Temper
        almanac={almanac}
        animal={animal}
        subject="{who.called(animal, article: "The")} is"
        on.cite={on.cite(value)}
      />
    }
  }
}

// The strongest trait that someone brings to the pair.
view Temper(almanac: Almanac, animal: Animal, subject: Str, on.cite: Int) {
  live strongest = traits.character(almanac, animal)[0]

  <TraitEntry
    chronicle={almanac.chronicle}
    found={@strongest}
    title="{subject} {@strongest.quality.name}"
    on.cite={on.cite(value)}
  />
}
