import ../rules/staging { act, almanac_of, chronicle_of, random_race }

test "whoever is ahead is drawn ahead, and nobody is off the stage" (hero: Animal, seed: u32) {
  chronicle = random_race(hero, seed).chronicle
  places = spots(chronicle, chronicle.verses.size)
  river = chronicle.river()
  for i, one in Animal.all {
    expect 5.0 < places[i].x < 95.0 and 30.0 < places[i].y < 95.0
    for j, another in Animal.all {
      if river.distance(one) > river.distance(another) { expect places[i].x > places[j].x }
    }
  }
}

test "riders are drawn on their carrier, each in its own seat" {
  places = spots(chronicle_of([act(:hare, :ride, :bear), act(:mouse, :ride, :bear)]), 2)
  bear = places[Int(Animal.bear)]
  expect bear.seat is none
  expect places[Int(Animal.mouse)] == Spot { ..bear, seat: 0 }
  expect places[Int(Animal.hare)] == Spot { ..bear, seat: 1 }
}

test "the animals line up on the far bank in order, with the winner furthest on" {
  almanac = almanac_of([:swim])
  places = spots(almanac.chronicle, almanac.chronicle.verses.size)
  expect places.all(place => place.is_ashore)
  for rank, animal in almanac.cycle.order[1..] {
    expect places[Int(animal)].x < places[Int(almanac.cycle.order[rank])].x
  }
}
