// The way back to an almanac, or to a race that was left unfinished.
import ../address
import ../art/faces { Portrait }
import ../rules/race { Race }
import ../shelf
import ../words/verses

pub view PastRaces() {
  if not shelf.tales.is_empty() {
    <section class="past">
      <h2>"Your recent races"</h2>
      <ul>
        for tale in shelf.tales key tale.code() {
          race = tale.race() else continue
          <li>
            <a href={address.link_to(tale)}>
              <Portrait animal={tale.hero}/>
              <span>
                <b>{outcome(race)}</b>
                <small>
                  if race.is_over { "Read the almanac" } else { "Go on with the race" }
                </small>
              </span>
            </a>
          </li>
        }
      </ul>
    </section>
  }
}

fn outcome(race: Race) -> Text {
  river = race.chronicle.river()
  if not race.is_over { return "The {race.hero.title} is at {river.stretch.title}" }

  rank = river.standings().find(race.hero) else panic("every animal has a place")
  "The {race.hero.title} came {verses.ordinal(rank)}"
}
