// Why the search finds the best seating. Nothing here is needed to read what `seat` claims.
part of seating

// The guests are just those who are waiting, each once.
spec fn fills(chart: Chart, guests: [Int], waiting: Waiting) -> Bool {
  (every guest in guests { 1 <= guest < chart.moons.size })
    and (every guest in 1..chart.moons.size { guests.has(guest) == is_in(waiting, guest) })
    and are_distinct(guests)
}

// The moons from `last`, along the guests, to the top.
spec fn along(chart: Chart, last: Int, guests: [Int]) -> [Int] {
  claim result.size == guests.size + 1

  next = guests.first() else return [moons_of(chart, last, 0)]
  [moons_of(chart, last, next)] + along(chart, next, guests[1..])
}

spec fn counted(moons: Int, floor: Int) -> Int {
  if moons >= floor { moons } else { -100 }
}

spec fn worth_of(moons: [Int], floor: Int) -> Int { moons.sum(count => counted(count, floor)) }

spec fn beats(chart: Chart, floor: Int, last: Int, rival: [Int], run: Run) -> Bool {
  worth = worth_of(along(chart, last, rival), floor)
  worth > run.worth or (worth == run.worth and comes_first(rival, run.guests))
}

spec fn is_best(chart: Chart, floor: Int, waiting: Waiting, last: Int, run: Run) -> Bool {
  opaque

  fills(chart, run.guests, waiting)
    and run.worth == worth_of(along(chart, last, run.guests), floor)
    and every rival: List<Int> {
      if fills(chart, rival, waiting) { not beats(chart, floor, last, rival, run) }
    }
}

spec fn are_best(chart: Chart, floor: Int, best: [List<Run>]) -> Bool {
  best.size <= 2048 and every waiting, row in best {
    row.size == chart.moons.size
      and every last, run in row { is_best(chart, floor, waiting, last, run) }
  }
}

// The most that can be had by seating this guest next.
spec fn worth_by(
  chart: Chart,
  floor: Int,
  best: [List<Run>],
  waiting: Waiting,
  last: Int,
  next: GuestNumber,
) -> Int {
  rest = without(waiting, next)
  if rest >= best.size or next >= best[rest].size { return 0 }
  counted(moons_of(chart, last, next), floor) + best[rest][next].worth
}

proof fn taking_a_guest_out(set: Waiting, guest: GuestNumber) {
  require is_in(set, guest)
  claim without(set, guest) < set
  claim every other in 1..12 {
    is_in(without(set, guest), other) == (is_in(set, other) and other != guest)
  }
}

proof fn someone_is_waiting(chart: Chart, set: Waiting) {
  require chart.moons.size >= 1 and 0 < set <= all_but_the_first(chart)
  claim any guest in 1..chart.moons.size { is_in(set, guest) }
}

proof fn along_is_each_pair(chart: Chart, last: Int, guests: [Int]) {
  claim every at in 0..=guests.size {
    along(chart, last, guests)[at] == moons_of(
      chart,
      if at == 0 { last } else { guests[at - 1] },
      if at < guests.size { guests[at] } else { 0 },
    )
  }

  if guests.size > 0 { along_is_each_pair(chart, guests[0], guests[1..]) }
}

// A list's worth is its sum if it keeps to the floor, and otherwise it has paid for that.
proof fn what_moons_are_worth(moons: [Int], floor: Int) {
  require every count in moons { 0 <= count <= 5 }
  claim -100 * moons.size <= worth_of(moons, floor) <= 5 * moons.size
  claim if every count in moons { count >= floor } {
    worth_of(moons, floor) == moons.sum() and moons.sum() >= floor * moons.size
  } else {
    worth_of(moons, floor) <= 5 * moons.size - 100
  }

  if moons.size > 0 { what_moons_are_worth(moons[1..], floor) }
}

proof fn few_can_wait(chart: Chart, guests: [Int], waiting: Waiting) {
  require fills(chart, guests, waiting)
  claim guests.size <= 11

  pigeonhole_in_range(guests, guest => guest, 1, 12)
}

proof fn a_run_is_small(chart: Chart, floor: Int, waiting: Waiting, last: Int, run: Run) {
  require is_best(chart, floor, waiting, last, run)
  claim run.guests.size <= 11 and -1200 <= run.worth <= 60

  few_can_wait(chart, run.guests, waiting)
  along_is_each_pair(chart, last, run.guests)
  what_moons_are_worth(along(chart, last, run.guests), floor)
}

proof fn no_rival_beats_the_best(
  chart: Chart,
  floor: Int,
  waiting: Waiting,
  last: Int,
  run: Run,
  rival: List<Int>,
) {
  require is_best(chart, floor, waiting, last, run) and fills(chart, rival, waiting)
  claim not beats(chart, floor, last, rival, run)
}

// A run is its first guest, and then a run of the others.
proof fn one_step(chart: Chart, floor: Int, waiting: Waiting, last: Int, guests: [Int]) {
  require guests.size > 0 and 1 <= guests[0] < chart.moons.size and is_in(waiting, guests[0])
  claim fills(chart, guests, waiting) == fills(chart, guests[1..], without(waiting, guests[0]))
  claim worth_of(along(chart, last, guests), floor)
    == counted(moons_of(chart, last, guests[0]), floor)
      + worth_of(along(chart, guests[0], guests[1..]), floor)
}

proof fn the_first_guest_settles_a_tie(one: [Int], another: [Int]) {
  require comes_first(one, another)
  claim one[0] < another[0] or (one[0] == another[0] and comes_first(one[1..], another[1..]))
}

spec fn is_best_step(
  chart: Chart,
  floor: Int,
  best: [List<Run>],
  waiting: Waiting,
  last: Int,
  next: GuestNumber,
  run: Run,
) -> Bool {
  next < chart.moons.size
    and is_in(waiting, next)
    and run.worth == worth_by(chart, floor, best, waiting, last, next)
    and every other in 1..chart.moons.size {
      if is_in(waiting, other) {
        worth_by(chart, floor, best, waiting, last, other)
          <= if other < next { run.worth - 1 } else { run.worth }
      }
    }
}

proof fn no_rival_beats_the_best_step(
  chart: Chart,
  floor: Int,
  best: [List<Run>],
  waiting: Waiting,
  last: Int,
  next: GuestNumber,
  run: Run,
  rival: List<Int>,
) {
  require best.size == waiting and are_best(chart, floor, best)
  require is_best_step(chart, floor, best, waiting, last, next, run)
    and without(waiting, next) < waiting
  require run.guests == [next] + best[without(waiting, next)][next].guests
  require fills(chart, rival, waiting)
  claim not beats(chart, floor, last, rival, run)

  prove rival.has(next)

  first = rival[0]
  rest = without(waiting, first)
  taking_a_guest_out(waiting, first)
  no_rival_beats_the_best(chart, floor, rest, first, best[rest][first], rival[1..])
  prove run.guests[1..] == best[without(waiting, next)][next].guests
}

proof fn the_best_step_makes_the_best_run(
  chart: Chart,
  floor: Int,
  best: [List<Run>],
  waiting: Waiting,
  last: Int,
  next: GuestNumber,
  run: Run,
) {
  require best.size == waiting and are_best(chart, floor, best)
  require is_best_step(chart, floor, best, waiting, last, next, run)
    and without(waiting, next) < waiting
  require run.guests == [next] + best[without(waiting, next)][next].guests
  claim is_best(chart, floor, waiting, last, run)

  rest = without(waiting, next)
  unfold is_best(chart, floor, rest, next, best[rest][next])
  one_step(chart, floor, waiting, last, run.guests)
  prove every rival: List<Int> {
    if fills(chart, rival, waiting) { not beats(chart, floor, last, rival, run) }
  } by {
    no_rival_beats_the_best_step(chart, floor, best, waiting, last, next, run, rival)
  }
}

spec fn worst(chart: Chart, seats: [Int]) -> Int { ring(chart, seats).min() else 0 }

// No seating keeps all of its neighbors to this floor.
spec fn is_out_of_reach(chart: Chart, floor: Int) -> Bool {
  every seats: List<Int> {
    if is_seating(chart, seats) { worst(chart, seats) < floor }
  }
}

// A seating is the first guest, and then a run of all the others.
proof fn a_seating_is_a_run(chart: Chart, seats: [Int]) {
  require chart.moons.size >= 3 and seats.first() == 0
  claim is_seating(chart, seats) == fills(chart, seats[1..], all_but_the_first(chart))

  if fills(chart, seats[1..], all_but_the_first(chart)) {
    pigeonhole_in_range(seats[1..], guest => guest, 1, chart.moons.size)
    pigeonhole(range_list(0, chart.moons.size), guest => guest, seats)
  }
}

proof fn what_a_seating_is_worth(chart: Chart, floor: Int, seats: [Int]) {
  require is_seating(chart, seats) and floor >= 1

  spec worth = worth_of(along(chart, 0, seats[1..]), floor)
  claim 1 <= worst(chart, seats) <= 5
  claim if worst(chart, seats) >= floor {
    worth == ring(chart, seats).sum() and worth > 0
  } else {
    worth < 0
  }

  along_is_each_pair(chart, 0, seats[1..])
  prove along(chart, 0, seats[1..]) == ring(chart, seats)
  what_moons_are_worth(ring(chart, seats), floor)
}

proof fn no_seating_beats_a_best_run(chart: Chart, floor: Int, run: Run, rival: List<Int>) {
  require chart.moons.size >= 3
    and floor >= 1
    and is_best(chart, floor, all_but_the_first(chart), 0, run)
  require is_seating(chart, rival) and worst(chart, rival) <= floor
  claim if run.worth > 0 {
    not is_better(chart, rival, [0] + run.guests)
  } else {
    worst(chart, rival) < floor
  }

  seats = [0] + run.guests
  prove seats[1..] == run.guests
  a_seating_is_a_run(chart, rival)
  what_a_seating_is_worth(chart, floor, seats)
  what_a_seating_is_worth(chart, floor, rival)
  no_rival_beats_the_best(chart, floor, all_but_the_first(chart), 0, run, rival[1..])
  if comes_first(rival, seats) { the_first_guest_settles_a_tie(rival, seats) }
}

proof fn a_best_run_settles_its_floor(chart: Chart, floor: Int, run: Run) {
  require chart.moons.size >= 3 and floor >= 1 and is_out_of_reach(chart, floor + 1)
  require is_best(chart, floor, all_but_the_first(chart), 0, run)

  spec seats = [0] + run.guests
  claim is_seating(chart, seats)
  claim if run.worth > 0 {
    every rival: List<Int> {
      if is_seating(chart, rival) { not is_better(chart, rival, seats) }
    }
  } else {
    floor > 1 and is_out_of_reach(chart, floor)
  }

  a_seating_is_a_run(chart, seats)
  what_a_seating_is_worth(chart, floor, seats)
  prove every rival: List<Int> {
    if is_seating(chart, rival) {
      if run.worth > 0 { not is_better(chart, rival, seats) } else { worst(chart, rival) < floor }
    }
  } by {
    no_seating_beats_a_best_run(chart, floor, run, rival)
  }
}
