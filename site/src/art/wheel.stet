// The wheel of years. A thread joins each pair of animals that had to do with each other.
import ../rules/almanac { Almanac }
import ../rules/animals { Animal }
import ../rules/threads { Thread, threads }
import ./faces { Portrait }

const full_turn = 6.283185307179586

// Distances from the middle, in percent of the wheel's width.
const thread_radius = 30.0
const animal_radius = 40.0

// With one animal lit, so are all its threads. With more, just the threads between them are,
// and with none, every thread is.
pub view Wheel(almanac: Almanac, lit: List<Animal>, on.pick: Animal) {
  live meetings = threads(almanac.chronicle)

  <div class="wheel" role="group" aria-label="The wheel of years">
    <svg viewBox="0 0 100 100" aria-hidden="true">
      <circle class="band" cx="50" cy="50" r={animal_radius}/>
      <circle class="rim" cx="50" cy="50" r="49.6"/>
      <circle class="ticks" cx="50" cy="50" r="48.9" pathLength="144"/>
      <circle class="rim sky" cx="50" cy="50" r={thread_radius}/>
      for rank in 0..12 {
        <path class="rim" d="M50 0.4V20" transform="rotate({15 + 30 * rank} 50 50)"/>
      }
      for thread in @meetings key (thread.giver, thread.receiver) {
        <path
          class="thread"
          class.bitter={thread.is_bitter}
          class.lit={is_lit(thread, lit)}
          data-pair="{thread.giver.name}-{thread.receiver.name}"
          d={curve(almanac.cycle.rank_of(thread.giver), almanac.cycle.rank_of(thread.receiver))}
        />
      }
      for rank, animal in almanac.cycle.order key rank {
        (x, y) = point(rank, thread_radius)
        <circle class="star" cx={x} cy={y} r={if lit.has(animal) { 1.2 } else { 0.6 }}/>
      }
    </svg>
    for rank, animal in almanac.cycle.order key rank {
      (x, y) = point(rank, animal_radius)
      year = almanac.cycle.year_of(animal, almanac.cycle.first_year)
      <button
        class="plain"
        class.lit={lit.has(animal)}
        aria-label="{animal.title}, {year}"
        style.left="{x}%"
        style.top="{y}%"
        on.click={on.pick(animal)}
      >
        <Portrait animal={animal}/>
        <span>{year}</span>
      </button>
    }
  </div>
}

fn is_lit(thread: Thread, lit: [Animal]) -> Bool {
  ends = lit.count(animal => animal == thread.giver or animal == thread.receiver)
  ends == min(lit.size, 2)
}

// The winner is at the top, and the years go clockwise.
fn point(rank: Int, radius: F64) -> (F64, F64) { point_at(F64(rank) / 12.0, radius) }

// The point that's some fraction of a turn clockwise from the top.
pub fn point_at(turn: F64, radius: F64) -> (F64, F64) {
  angle = full_turn * turn
  (50.0 + radius * angle.sin(), 50.0 - radius * angle.cos())
}

// A thread sags toward the middle.
fn curve(from_rank: Int, to_rank: Int) -> Text {
  (x1, y1) = point(from_rank, thread_radius)
  (x2, y2) = point(to_rank, thread_radius)
  (bend_x, bend_y) = ((x1 + x2 + 100.0) / 4.0, (y1 + y2 + 100.0) / 4.0)
  "M{x1.to_fixed(1)} {y1.to_fixed(1)}Q{bend_x} {bend_y} {x2.to_fixed(1)} {y2.to_fixed(1)}"
}
