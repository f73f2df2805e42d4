import random
import ./chart { Moons }

fn chart_by(count: Int, moons: fn(Int, Int) -> Int) -> Chart {
  Chart {
    moons: List.filled_by(
      count,
      i => List.filled_by(count, j => Moons(moons(min(i, j), max(i, j)))),
    ),
  }
}

// Every seating that begins this way, with earlier guests first.
fn all_seatings(count: Int, begun: List<Int>) -> List<List<Int>> {
  if begun.size == count { return [begun] }
  var found = List<List<Int>>()
  for guest in 0..count {
    if not begun.has(guest) { found.append(all_seatings(count, begun + [guest])) }
  }

  found
}

// A slow model. The best seating has the best worst pair, then the most moons, and is the earliest
// of any that still tie.
fn seat_by_trying_all(chart: Chart) -> List<Int> {
  var best = List<Int>(), best_score = (0, 0)
  for seats in all_seatings(chart.moons.size, [0]) {
    var worst = 5, total = 0, previous = seats[seats.size - 1]
    for guest in seats {
      worst = min(worst, chart.moons[previous][guest])
      total += chart.moons[previous][guest]
      previous = guest
    }

    if (worst, total) > best_score { (best, best_score) = (seats, (worst, total)) }
  }

  best
}

type Few = Int where 3 <= it <= 7

test "the seating is the one that trying them all finds" (count: Few, least: Moons, seed: u32) {
  var luck = random.new(seed)
  drawn = List.filled_by(49, _ => least + luck.below(6 - least))
  chart = chart_by(count, (i, j) => drawn[7 * i + j])
  expect seat(chart) == seat_by_trying_all(chart)
}

test "a better worst pair beats a greater total" {
  // Sitting in order would give 5, 5, 5 and 2.
  chart = chart_by(4, (i, j) => if j == i + 1 { 5 } else if (i, j) == (0, 3) { 2 } else { 3 })
  expect seat(chart) == [0, 1, 3, 2] and between(chart, [0, 1, 3, 2]) == [5, 3, 5, 3]
}

test "twelve who all get along alike sit in the order added" {
  moons = each(1, 5)
  expect seat(chart_by(12, (_, _) => moons)) == List.filled_by(12, i => i)
}

test "twelve are seated by the one good ring that's hidden among them" {
  chart = chart_by(12, (i, j) => if j - i is 5 | 7 { 2 } else { 1 })
  expect seat(chart) == [0, 5, 10, 3, 8, 1, 6, 11, 4, 9, 2, 7]
}
