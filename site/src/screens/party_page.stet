// The almanac's reading for a whole party.
import ../art/faces { Portrait }
import ../art/moons { Moons }
import ../art/round_table { RoundTable }
import ../guest_list
import ../on_show
import ../rules/almanac { Almanac }
import ../rules/chart { Chart }
import ../rules/gathering { Sketch }
import ../rules/party { Guest, Party }
import ../rules/seating
import ../sharing
import ../words/parties
import ./guest_editor { GuestEditor }
import ./link_notice { DamagedLinkNotice, LinkNotice }
import ./trait_entry { TraitEntry }

// The pair that was pressed. The party may be changed elsewhere meanwhile, so this has their names.
pub type Bookmark { one: Text, another: Text }

// Pressing a pair leaves a bookmark, and a page that's opened with one puts that pair in sight.
pub view PartyPage(
  almanac: Almanac,
  edit bookmark: Bookmark?,
  on.cite: Int,
  on.pair: (Guest, Guest),
) {
  task go_to_bookmark {
    marked = @bookmark.take() else return

    // An arrow key moves the focus to the chapter's tab, which would scroll the page back to it.
    await next_draw()

    i = on_show.party.guests.find_where(guest => guest.name == marked.one) else return
    j = on_show.party.guests.find_where(guest => guest.name == marked.another) else return
    Window.scroll_into_view(pair_id(i, j))
  }

  fn open_pair(one: Guest, another: Guest) {
    @bookmark = Bookmark { one: one.name, another: another.name }
    on.pair((one, another))
  }

  match on_show.source {
    :mine => <OwnParty/>
    :link(party) => <LinkNotice party={party}/>
    :damaged_link => <DamagedLinkNotice/>
  }
  if not on_show.party.guests.is_empty() {
    <PartyReading
      almanac={almanac}
      party={on_show.party}
      on.cite={on.cite(value)}
      on.pair={open_pair(value.0, value.1)}
    />
  }
}

view OwnParty() {
  <h2>"Your party"</h2>
  if guest_list.mine.guests.is_empty() {
    <p class="invitation">
      "Add some guests, and the almanac will say what this race makes of them, and who sits where."
    </p>
  }
  <GuestEditor/>
}

view PartyReading(almanac: Almanac, party: Party, on.cite: Int, on.pair: (Guest, Guest)) {
  live sketches = gathering.sketches(almanac, party)
  live chart = Chart(almanac, party)

  if party.guests.size >= 3 { <Seats sketches={@sketches} chart={@chart}/> }
  <p class="buttons">
    <button class="primary" on.click={sharing.share_party(party)}>
      "Copy a link to this party"
    </button>
  </p>
  <section class="part">
    <h2>"The guests"</h2>
    for sketch in @sketches key sketch.guest.name {
      <GuestEntry almanac={almanac} sketch={sketch} on.cite={on.cite(value)}/>
    }
  </section>
  if party.guests.size >= 2 {
    <Pairs guests={party.guests} chart={@chart} on.pair={on.pair(value)}/>
  }
}

view Seats(sketches: List<Sketch>, chart: Chart) {
  live seats = seating.seat(chart)
  live seated = @seats.map(guest => sketches[guest])
  live neighbors = gathering.neighbors(@seated, seating.between(chart, @seats))

  <section class="part">
    <h2>"The table"</h2>
    <RoundTable seated={@seated} neighbors={@neighbors}/>
    <p class="total">"{@neighbors.sum(pair => pair.moons)} moons in all"</p>
    for seat, pair in @neighbors if parties.is_uneasy(pair.moons) key seat {
      <p class="uneasy">
        <bdi>{pair.one.name}</bdi>" and "<bdi>{pair.another.name}</bdi>
        " sit together with only {pair.moons.with_noun("moon", "moons")}."
      </p>
    }
  </section>
}

view GuestEntry(almanac: Almanac, sketch: Sketch, on.cite: Int) {
  <article class="sketch">
    <header>
      <span class="medallion"><Portrait animal={sketch.animal}/></span>
      <div>
        <h3><bdi>{sketch.guest.name}</bdi></h3>
        <p class="sign">"{sketch.guest.year} · Year of the {sketch.animal.title}"</p>
      </div>
    </header>
    <TraitEntry chronicle={almanac.chronicle} found={sketch.known_for} on.cite={on.cite(value)}/>
  </article>
}

// The id of the button for the guests at two places in the party.
fn pair_id(i: Int, j: Int) -> HtmlName { "pair-{min(i, j)}-{max(i, j)}" }

view Pairs(guests: List<Guest>, chart: Chart, on.pair: (Guest, Guest)) {
  <section class="part">
    <h2>"The pairs"</h2>
    <p class="hint">"Press a pair for their reading."</p>
    <ul class="pairs">
      for i, one in guests key one.name {
        for j, another in guests if j > i key another.name {
          moons = chart.moons[i][j]
          <li>
            <button
              id={pair_id(i, j)}
              class="plain"
              aria-label={parties.pair_with_moons(one.name, another.name, moons)}
              on.click={on.pair((one, another))}
            >
              <span class="names">
                <bdi>{one.name}</bdi><i>" and "</i><bdi>{another.name}</bdi>
              </span>
              <Moons count={moons}/>
            </button>
          </li>
        }
      }
    </ul>
  </section>
}
