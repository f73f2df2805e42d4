// The party at a round table. Each ray of moons points between the two neighbors that it's about.
import widgets/tooltips
import ../rules/gathering { Neighbors, Sketch }
import ../words/parties
import ./faces { Portrait }
import ./wheel { point_at }

// Distances from the middle, in percent of the picture's width.
const table_radius = 28.0
const seat_radius = 39.5

// Both lists go clockwise from the top.
pub view RoundTable(seated: List<Sketch>, neighbors: List<Neighbors>) {
  live share = 1.0 / F64(seated.size)

  <div class="round-table" class.roomy={seated.size <= 8} role="group" aria-label="The round table">
    <svg viewBox="0 0 100 100">
      <circle class="floor" cx="50" cy="50" r="49.6"/>
      <circle class="top" cx="50" cy="50" r={table_radius}/>
      <circle class="ticks" cx="50" cy="50" r={table_radius - 1.2} pathLength="120"/>
      <circle class="halo" cx="50" cy="50" r="7"/>
      <circle class="lamp" cx="50" cy="50" r="5"/>
      <path class="smile" d="M47 49.4q0.9 1 1.9 0M51.1 49.4q0.9 1 1.9 0M49 51.9q1 0.8 2 0"/>
      for seat, pair in neighbors key seat {
        <g
          class="neighbors"
          class.uneasy={parties.is_uneasy(pair.moons)}
          role="img"
          aria-label={parties.pair_with_moons(pair.one.name, pair.another.name, pair.moons)}
        >
          <path class="edge" d={arc(F64(seat) * @share, F64(seat + 1) * @share)}/>
          for i in 0..5 {
            (x, y) = point_at((F64(seat) + 0.5) * @share, 24.0 - 3.5 * F64(i))
            <circle
              class="moon"
              class.full={i < pair.moons}
              cx={x}
              cy={y}
              r={1.45 - 0.08 * F64(i)}
            />
          }
        </g>
      }
      for seat in 0..seated.size {
        (x, y) = point_at(F64(seat) * @share, table_radius)
        <circle class="place" cx={x} cy={y} r="1"/>
      }
    </svg>
    <ol aria-label="Seats, clockwise from the top">
      for seat, sketch in seated key sketch.guest.name {
        (x, y) = point_at(F64(seat) * @share, seat_radius)
        <li class="seat" data-tip={sketch.guest.name} style.left="{x}%" style.top="{y}%">
          <Portrait animal={sketch.animal}/>
          <bdi>{sketch.guest.name}</bdi>
        </li>
      }
    </ol>
  </div>

  // A name may be shortened at the table, and a phone has no pointer to bring up its tooltip.
  <div class="seats-in-words">
    <p id="seat-order">"Clockwise from the top"</p>
    <ol aria-labelledby="seat-order">
      for sketch in seated key sketch.guest.name { <li><bdi>{sketch.guest.name}</bdi></li> }
    </ol>
  </div>
  <tooltips.Tooltips/>
}

// The table's edge, from one fraction of a turn to another.
fn arc(from: F64, to: F64) -> Text {
  (x1, y1) = point_at(from, table_radius)
  (x2, y2) = point_at(to, table_radius)
  "M{x1} {y1}A{table_radius} {table_radius} 0 0 1 {x2} {y2}"
}
