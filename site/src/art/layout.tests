import ../rules/staging { act, chronicle_of, random_race }

test "whoever is ahead is drawn ahead, and nobody is off the stage" (hero: Animal, seed: u32) {
  river = random_race(hero, seed).chronicle.river()
  for one in Animal.all {
    place = spot(river, [], one)
    expect 5.0 < place.x < 95.0 and 30.0 < place.y < 95.0
    for another in Animal.all {
      if river.distance(one) > river.distance(another) {
        expect place.x > spot(river, [], another).x
      }
    }
  }
}

test "riders are drawn on their carrier, each in its own seat" {
  chronicle = chronicle_of([act(:hare, :ride, :bear), act(:mouse, :ride, :bear)])
  bear = spot(chronicle.river(), chronicle.verses, :bear)
  expect bear.seat is none
  expect spot(chronicle.river(), chronicle.verses, :mouse) == Spot { ..bear, seat: 0 }
  expect spot(chronicle.river(), chronicle.verses, :hare) == Spot { ..bear, seat: 1 }
}
