// Who sits where. A seating lists the guests clockwise from the top, each by their place in the
// party.
import ./chart { Chart }

part seating_proof

// Every guest has exactly one seat, and the first is at the top.
spec fn is_seating(chart: Chart, seats: [Int]) -> Bool {
  seats.size == chart.moons.size
    and seats.first() == 0
    and (every guest in seats { 0 <= guest < chart.moons.size })
    and (every guest in 0..chart.moons.size { seats.has(guest) })
    and are_distinct(seats)
}

spec fn are_distinct(guests: [Int]) -> Bool {
  every i in 0..guests.size {
    every j in 0..i { guests[i] != guests[j] }
  }
}

spec fn moons_of(chart: Chart, one: Int, another: Int) -> Int {
  claim 0 <= result <= 5

  count = chart.moons.size
  if 0 <= one < count and 0 <= another < count { chart.moons[one][another] } else { 0 }
}

// The moons between each seat and the next. The last seat is next to the first.
spec fn ring(chart: Chart, seats: [Int]) -> [Int] {
  range_list(0, seats.size)
    .map(at => moons_of(chart, seats[at], seats[if at + 1 < seats.size { at + 1 } else { 0 }]))
}

// At the first seat where they differ, one has a guest who was added earlier.
spec fn comes_first(one: [Int], another: [Int]) -> Bool {
  any at in 0..min(one.size, another.size) {
    one[at] < another[at] and every before in 0..at { one[before] == another[before] }
  }
}

spec fn is_better(chart: Chart, one: [Int], another: [Int]) -> Bool {
  (ours, theirs) = (ring(chart, one), ring(chart, another))
  (our_worst, their_worst) = (ours.min() else 0, theirs.min() else 0)
  if our_worst != their_worst { return our_worst > their_worst }
  if ours.sum() != theirs.sum() { return ours.sum() > theirs.sum() }
  comes_first(one, another)
}

pub fn between(chart: Chart, seats: [Int]) -> List<Int> {
  require every guest in seats { 0 <= guest < chart.moons.size }
  claim result == ring(chart, seats)

  List.filled_by(seats.size, seat => Int(chart.moons[seats[seat]][seats[(seat + 1) % seats.size]]))
}

pub fn seat(chart: Chart) -> List<Int> {
  require chart.moons.size >= 3
  claim never panics
  claim terminates
  claim is_seating(chart, result)
  claim every rival: List<Int> {
    if is_seating(chart, rival) { not is_better(chart, rival, result) }
  }

  // This looks for the highest floor that a seating can keep all of its neighbors to.
  var floor = 5
  loop {
    // Every higher floor has been tried.
    invariant 1 <= floor <= 5 and is_out_of_reach(chart, floor + 1)
    decreases floor

    run = best_run(chart, floor)
    proof a_best_run_settles_its_floor(chart, floor, run)
    if run.worth > 0 { return [0] + run.guests }
    floor -= 1
  }
}

// One pair below the floor costs more than a whole table can earn.
fn worth(chart: Chart, floor: Int, one: Int, another: Int) -> Int {
  require 0 <= one < chart.moons.size and 0 <= another < chart.moons.size
  claim result == counted(moons_of(chart, one, another), floor)

  moons = chart.moons[one][another]
  if moons >= floor { moons } else { -100 }
}

// Some guests who sit in a row, from after a given guest round to the top, and what all the pairs
// along that way are worth.
data Run { guests: List<Int>, worth: Int }

// A set of guests has a bit for each but the first, who is always at the top.
type Waiting = Int where 0 <= it < 2048

// The place in the party of any guest but the first.
type GuestNumber = Int where 1 <= it <= 11

fn is_in(set: Waiting, guest: GuestNumber) -> Bool { ((set >> (guest - 1)) & 1) == 1 }

fn without(set: Waiting, guest: GuestNumber) -> Waiting { set & ~(1 << (guest - 1)) }

fn all_but_the_first(chart: Chart) -> Waiting {
  require chart.moons.size >= 1

  (1 << (chart.moons.size - 1)) - 1
}

// Twelve guests have forty million seatings. But the best way to go on depends only on who is still
// waiting and who sat last, so this works that out once for each, from the smallest sets up.
fn best_run(chart: Chart, floor: Int) -> Run {
  require chart.moons.size >= 1
  claim never panics
  claim is_best(chart, floor, all_but_the_first(chart), 0, result)

  everyone = all_but_the_first(chart)
  var best = List<List<Run>>()
  for waiting in 0..everyone + 1 {
    // Taking a guest out of a set makes a smaller number, whose row is already here.
    invariant best.size == waiting and are_best(chart, floor, best)

    row = List.filled_by(chart.moons.size, last => best_after(chart, floor, best, waiting, last))
    best.push(row)
  }

  best[everyone][0]
}

fn best_after(chart: Chart, floor: Int, best: [List<Run>], waiting: Waiting, last: Int) -> Run {
  proved require 0 <= last < chart.moons.size and waiting <= all_but_the_first(chart)
  proved require best.size == waiting and are_best(chart, floor, best)
  claim never panics
  claim is_best(chart, floor, waiting, last, result)

  if waiting == 0 {
    return Run { guests: [], worth: worth(chart, floor, last, 0) }
  }

  // Of several who would do as well, the earliest is kept.
  var next = 0, most = 0
  for guest in 1..chart.moons.size {
    invariant 0 <= next < guest
    invariant if next > 0 {
      is_in(waiting, next) and most == worth_by(chart, floor, best, waiting, last, next)
    }

    invariant every other in 1..guest {
      if is_in(waiting, other) {
        next > 0
          and worth_by(chart, floor, best, waiting, last, other)
            <= if other < next { most - 1 } else { most }
      }
    }

    if not is_in(waiting, guest) { continue }
    proof a_run_is_small(
      chart,
      floor,
      without(waiting, guest),
      guest,
      best[without(waiting, guest)][guest],
    )
    found = worth(chart, floor, last, guest) + best[without(waiting, guest)][guest].worth
    if next == 0 or found > most { (next, most) = (guest, found) }
  }

  proof someone_is_waiting(chart, waiting)
  run = Run { guests: [next] + best[without(waiting, next)][next].guests, worth: most }
  proof the_best_step_makes_the_best_run(chart, floor, best, waiting, last, next, run)
  run
}
