// The almanac's reading for a whole party.
import ../art/faces { Portrait }
import ../guest_list
import ../rules/almanac { Almanac }
import ../rules/gathering { Sketch }
import ../rules/party { Party }
import ./guest_editor { GuestEditor }
import ./year_page { TraitEntry }

pub view PartyPage(almanac: Almanac, on.cite: Int) {
  <h2>"Your party"</h2>
  if guest_list.mine.guests.is_empty() {
    <p class="invitation">
      "Add some guests, and the almanac will say what this race makes of them, and who sits where."
    </p>
  }
  <GuestEditor/>
  if not guest_list.mine.guests.is_empty() {
    <PartyReading almanac={almanac} party={guest_list.mine} on.cite={on.cite(value)}/>
  }
}

view PartyReading(almanac: Almanac, party: Party, on.cite: Int) {
  live sketches = gathering.sketches(almanac, party)

  <section class="part">
    <h2>"The guests"</h2>
    for sketch in @sketches key sketch.guest.name {
      <GuestEntry almanac={almanac} sketch={sketch} on.cite={on.cite(value)}/>
    }
  </section>
}

view GuestEntry(almanac: Almanac, sketch: Sketch, on.cite: Int) {
  <article class="sketch">
    <header>
      <span class="medallion"><Portrait animal={sketch.animal}/></span>
      <div>
        <h3><bdi>{sketch.guest.name}</bdi></h3>
        <p class="sign">"{sketch.guest.year} · Year of the {sketch.animal.title}"</p>
      </div>
    </header>
    <TraitEntry
      chronicle={almanac.chronicle}
      found={sketch.known_for}
      title={sketch.known_for.quality.name}
      on.cite={on.cite(value)}
    />
  </article>
}
