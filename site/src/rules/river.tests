import ./staging { act }

fn river_after(events: [Event]) -> River {
  var river = River()
  for event in events { river = river.after(event) }
  river
}

test "a back takes riders up to its limit exactly, and no more" {
  river = river_after([act(:boar, :ride, :elk), act(:elk, :carry, :mouse)])
  expect river.load(:elk) == 5
  expect river.allows(act(:frog, :ride, :elk))
  expect not river.allows(act(:hare, :ride, :elk))
  expect not river.allows(act(:elk, :carry, :hare))
}

test "nobody rides a rider, or climbs aboard with a rider of its own" {
  river = river_after([act(:mouse, :ride, :otter)])
  expect not river.allows(act(:frog, :ride, :mouse))
  expect not river.allows(act(:otter, :ride, :bear))
  expect not river.allows(act(:bear, :carry, :otter))
}

test "a rider goes at its carrier's pace, which the load slows" {
  river = river_after([act(:fox, :ride, :elk), :swim])
  expect river.distance(:elk) == 12 and river.distance(:fox) == 12
  expect river.distance(:hare) == 13
  expect river.standings()[..3] == [:hare, :elk, :fox]
}

test "an animal that's six lengths off can be rescued, but not ridden or pushed" {
  river = river_after([:swim])
  expect river.distance(:hare) - river.distance(:otter) == 6
  expect not river.allows(act(:hare, :ride, :otter))
  expect not river.allows(act(:hare, :push, :otter))
  expect river.after(:snag(:otter)).allows(act(:hare, :rescue, :otter))
}

// How far the Fox and the Bear have come.
fn distances(events: [Event]) -> (Int, Int) {
  river = river_after(events)
  (river.distance(:fox), river.distance(:bear))
}

test "what each deed gains and costs" {
  aboard = act(:fox, :ride, :bear)
  expect distances([aboard, :swim, act(:fox, :thank, :bear)]) == (9, 9)
  expect distances([aboard, :swim, act(:fox, :spring, :bear)]) == (12, 7)
  expect distances([aboard, :swim, act(:bear, :ditch, :fox)]) == (7, 11)
  expect distances([act(:fox, :push, :bear)]) == (-1, 3)
  expect distances([:snag(:bear), act(:fox, :rescue, :bear)]) == (-1, 0)
  expect distances([:snag(:bear), act(:fox, :abandon, :bear), :struggle(:bear)]) == (2, -4)
}

test "whatever is tried, no back has too much on it" (events: List<Event>) {
  var river = River()
  for event in events {
    if river.allows(event) { river = river.after(event) }
    for carrier in Animal.all {
      expect river.riders_of(carrier).sum(rider => Int(rider.weight)) <= carrier.bears
    }
  }
}

test "a rider lands just after its carrier, and another tie goes to the smaller swimmer" {
  river =
    river_after([act(:mouse, :ride, :bear), act(:elk, :carry, :hare), act(:frog, :ride, :bear)])
  expect river.standings()[..3] == [:hedgehog, :duck, :otter]
  expect river.standings()[7..] == [:elk, :hare, :bear, :mouse, :frog]
}
