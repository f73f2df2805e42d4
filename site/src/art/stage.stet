// The picture of the race at one moment.
import icons { Icon }
import ../rules/animals { Animal }
import ../rules/chronicle { Chronicle }
import ../rules/events { Event }
import ../rules/river { River }
import ./faces { Face }
import ./layout { Spot }
import ./scenery { Scenery }

// Shows the river after `told` verses. The animals in `spotlight` stand out from the rest.
pub view Stage(
  chronicle: Chronicle,
  told: Int,
  hero: Animal? = none,
  spotlight: List<Animal>,
  can_pick: Bool = false,
  on.pick: Animal,
) {
  live river = chronicle.rivers[told]
  live spots = layout.spots(chronicle, told)
  live latest = chronicle.verses[..told].last()
  live is_landing = @latest is some(:land(_, _))
  live standings = @river.standings()
  live is_level = @river.distance(@standings[0]) == @river.distance(@standings[11])

  <div class="stage" class.spotlit={not spotlight.is_empty()} class.landing={@is_landing}>
    <Scenery stretch={if @is_landing { none } else { @river.stretch }}/>
    <FarBank/>
    for animal in Animal.all {
      spot = @spots[Int(animal)]
      <button
        class="swimmer plain"
        class.hero={animal == hero}
        class.lit={spotlight.has(animal)}
        class.riding={spot.seat is not none}
        class.landed={spot.is_ashore}
        class.snagged={@river.is_snagged(animal)}
        data-animal={animal.name}
        aria-label={describe(@river, animal)}
        disabled={not can_pick}
        style.left="{spot.x}%"
        style.top="{spot.y}%"
        style.z-index={depth(spot)}
        style.--seat={spot.seat else 0}
        style.--weight={animal.weight}
        style.--mount={@river.swimmer_for(animal).weight}
        on.click={on.pick(animal)}
      >
        <Swimmer animal={animal} riders={@river.riders_of(animal).size}/>
        if not @is_level and @standings.find(animal) is some(rank) {
          <span class="rank">{rank + 1}</span>
        }
        <span class="name">
          if animal == hero { "You" } else { {animal.title} }
        </span>
        if @river.is_snagged(animal) { <span class="cry">"Help!"</span> }
        if @latest is some(:act(act)) and act.doer == animal {
          <span class="emblem" class.betrayal={act.deed.is_betrayal}>
            <Icon name={if act.deed.is_betrayal { icons.zap } else { icons.heart }}/>
          </span>
        }
      </button>
    }
  </div>
}

// The animals that an event is about.
pub fn cast(event: Event) -> List<Animal> { Animal.all.filter(animal => event.names(animal)) }

// What's lower on the stage is nearer, and a rider is in front of its carrier.
fn depth(spot: Spot) -> Int {
  2 * spot.y.to_int_clamped(0, 100) + (if spot.seat is none { 0 } else { 1 })
}

fn describe(river: River, animal: Animal) -> Text {
  if river.carrier_of(animal) is some(carrier) {
    return "{animal.title}, riding the {carrier.title}"
  }

  if river.is_snagged(animal) { "{animal.title}, in trouble" } else { "{animal.title}, swimming" }
}

// A back stretches to seat its riders, so that none hides another.
view Swimmer(animal: Animal, riders: Int) {
  live back = 72 + 8 * Int(animal.bears) + 56 * max(riders - 1, 0)

  <svg class="figure" viewBox="-50 -50 100 100" aria-hidden="true">
    <g class="afloat">
      <ellipse class="ripple" cx={20 - @back / 2} cy="33" rx={@back / 2 + 38} ry="13"/>
      <path class="back" d="M10 34V0C-30-8 {-@back} -8 {-@back} 34Z" fill={faces.fur(animal)}/>
    </g>
    <ellipse class="haunches" cy="40" rx="25" ry="20" fill={faces.fur(animal)}/>
    <g class="head"><Face animal={animal}/></g>
    <path class="afloat wake" d="M46 33q-12 9-24 3t-24 1t-24 0t-24 0t-24 0"/>
  </svg>
}

view FarBank() {
  <svg class="far-bank" viewBox="0 0 100 20" preserveAspectRatio="none" aria-hidden="true">
    <path d="M0 2Q30-1 55 1T100 0V18Q75 21 50 18T0 19Z" fill="#e9d3a4"/>
    <path d="M0 2Q30-1 55 1T100 0V15Q75 18 50 15.5T0 16Z" fill="#5d9168"/>
  </svg>
}
