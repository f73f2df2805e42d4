// Who sits where. A seating lists the guests clockwise from the top, each by their place in the
// party.
import ./chart { Chart }

// The moons between each seat and the next. The last seat is next to the first.
pub fn between(chart: Chart, seats: [Int]) -> List<Int> {
  List.filled_by(seats.size, seat => Int(chart.moons[seats[seat]][seats[(seat + 1) % seats.size]]))
}

// The best seating is the best of those that keep every pair of neighbors to some floor, for the
// highest floor that any seating keeps to.
pub fn seat(chart: Chart) -> List<Int> {
  require chart.moons.size >= 3

  var floor = 5
  loop {
    run = best_run(chart, floor)
    if run.worth > 0 { return [0] + run.guests }
    floor -= 1
  }
}

// One pair below the floor costs more than a whole table can earn.
fn worth(chart: Chart, floor: Int, one: Int, another: Int) -> Int {
  moons = chart.moons[one][another]
  if moons >= floor { moons } else { -100 }
}

// Some guests who sit in a row, from after a given guest round to the top, and what all the pairs
// along that way are worth.
data Run { guests: List<Int>, worth: Int }

// A set of guests is a number, with a bit for each but the first, who is always at the top.
fn is_in(set: Int, guest: Int) -> Bool { (set >> (guest - 1)) & 1 == 1 }

fn without(set: Int, guest: Int) -> Int { set - (1 << (guest - 1)) }

// Twelve guests have forty million seatings. But the best way to go on depends only on who is still
// waiting and who sat last, so this works that out once for each, from the smallest sets up.
fn best_run(chart: Chart, floor: Int) -> Run {
  count = chart.moons.size
  var best = List<List<Run>>()
  for waiting in 0..(1 << (count - 1)) {
    row = List.filled_by(count, last => best_after(chart, floor, best, waiting, last))
    best.push(row)
  }

  best[best.size - 1][0]
}

fn best_after(chart: Chart, floor: Int, best: [List<Run>], waiting: Int, last: Int) -> Run {
  if waiting == 0 {
    return Run { guests: [], worth: worth(chart, floor, last, 0) }
  }

  // Of several who would do as well, the earliest is kept.
  var next = 0, most = 0
  for guest in 1..chart.moons.size {
    if not is_in(waiting, guest) { continue }
    found = worth(chart, floor, last, guest) + best[without(waiting, guest)][guest].worth
    if next == 0 or found > most { (next, most) = (guest, found) }
  }

  Run { guests: [next] + best[without(waiting, next)][next].guests, worth: most }
}
