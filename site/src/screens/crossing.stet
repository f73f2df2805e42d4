// The race itself. A stretch is settled as soon as the hero moves, and then told a verse at a time.
import ../art/faces { Portrait }
import ../art/stage { Stage }
import ../rules/almanac { Almanac }
import ../rules/animals { Animal }
import ../rules/race { Move, Race }
import ../rules/stretches { Stretch }
import ../words/verses
import ./choices { Choices }
import ./verse { Verse }

pub view Crossing(race: Race, almanac: Almanac?, on.move: Move, on.finish) {
  live chronicle = almanac?.chronicle else race.chronicle

  var is_telling = false
  var heard = 0
  var picked: Animal? = none

  // The race comes from the address, which the browser's history can change at any time.
  live told = if @is_telling { min(@heard, @chronicle.verses.size) } else { @chronicle.verses.size }
  live latest = @chronicle.verses[@told - 1]
  live spotlight: List<Animal> = if @is_telling {
    stage.cast(@latest)
  } else if @picked is some(animal) {
    [race.hero, animal]
  } else {
    []
  }

  task tell {
    run while @is_telling

    while @told < @chronicle.verses.size {
      @heard = @told + 1
      await sleep(verses.time_to_read(@latest))
    }

    @is_telling = false
  }

  fn choose(move: Move) {
    if @is_telling { return }
    @heard = @told
    @picked = none
    on.move(move)
    @is_telling = true
    Window.scroll_into_view("course")
  }

  <main class="crossing">
    <Course stretch={@chronicle.rivers[@told].stretch}/>
    <div class="picture">
      <Stage
        chronicle={@chronicle}
        told={@told}
        hero={race.hero}
        spotlight={@spotlight}
        can_pick={not @is_telling and not race.is_over}
        on.pick={@picked = if value == race.hero or value == @picked { none } else { value }}
      />
      // This is up here, away from the choices, so that a late click on it can't make a move.
      if @is_telling {
        <button class="second skip" autofocus on.click={@is_telling = false}>"Skip ahead"</button>
      }
    </div>
    <section class="below">
      if @is_telling {
        <div class="telling">
          <div class="cast">
            for animal in stage.cast(@latest) { <Portrait animal={animal}/> }
          </div>
          <p role="status">{verses.text(@chronicle, @told - 1)}</p>
        </div>
      } else if almanac is some(result) {
        <Landfall almanac={result} hero={race.hero} on.finish={on.finish()}/>
      } else {
        <Choices race={race} picked={edit @picked} on.choose={choose(value)}/>
      }
    </section>
    <aside class="so-far">
      <h2>"The chronicle so far"</h2>
      <ol tabindex="0" aria-label="Verses, newest first">
        for verse in reverse 0..@told {
          <li class.own={@chronicle.verses[verse].names(race.hero)}>
            <Verse chronicle={@chronicle} verse={verse}/>
          </li>
        }
      </ol>
    </aside>
  </main>
}

view Course(stretch: Stretch) {
  <ol id="course" class="course" aria-label="The six stretches">
    for it in Stretch.all {
      <li class.crossed={Int(it) < Int(stretch)} aria-current={if it == stretch { "step" }}>
        <span>{it.name}</span>
      </li>
    }
  </ol>
}

view Landfall(almanac: Almanac, hero: Animal, on.finish) {
  live cycle = almanac.cycle

  <div class="telling">
    <div class="cast"><Portrait animal={@cycle.order[0]}/></div>
    <p role="status">
      "The Moon named {@cycle.first_year} for the {@cycle.order[0].title}. "
      "You came {verses.ordinal(@cycle.rank_of(hero))}, so {@cycle.year_of(hero, @cycle.first_year)} is yours."
    </p>
    <button class="primary" autofocus on.click={on.finish()}>"Open the almanac"</button>
  </div>
}
