import ../rules/staging { act, almanac_of, chronicle_of, random_race }
import ../rules/stretches { Stretch }

test "whoever is ahead is drawn ahead, and nobody is off the stage" (hero: Animal, seed: u32) {
  chronicle = random_race(hero, seed).chronicle
  places = spots(chronicle, chronicle.verses.size)
  river = chronicle.river()
  for i, one in Animal.all {
    expect 5.0 < places[i].x < 95.0 and 30.0 < places[i].y < 95.0
    for j, another in Animal.all {
      if river.distance(one) > river.distance(another) { expect places[i].x > places[j].x }
    }
  }
}

test "riders are drawn on their carrier, each in its own seat" {
  places = spots(chronicle_of([act(:hare, :ride, :bear), act(:mouse, :ride, :bear)]), 2)
  bear = places[Int(Animal.bear)]
  expect bear.seat is none
  expect places[Int(Animal.mouse)] == Spot { ..bear, seat: 0 }
  expect places[Int(Animal.hare)] == Spot { ..bear, seat: 1 }
}

test "the animals line up on the far bank in order, with the winner furthest on" {
  almanac = almanac_of([:swim])
  places = spots(almanac.chronicle, almanac.chronicle.verses.size)
  expect places.all(place => place.is_ashore)
  for rank, animal in almanac.cycle.order[1..] {
    expect places[Int(animal)].x < places[Int(almanac.cycle.order[rank])].x
  }
}

// What a swimmer may cover with its riders and its labels, in heads from the stage's top left.
data Patch { left: F64, right: F64, top: F64, bottom: F64 }

fn patch(spot: Spot, riders: Int, is_hero: Bool, carries_hero: Bool) -> Patch {
  (x, y) = (spot.x / 10.0, spot.y * 0.111)
  Patch {
    left: x - 1.69 - 0.56 * F64(riders),
    right: x + 1.59,
    top: y - (if carries_hero { 1.08 } else { 0.66 }),
    bottom: y + (if is_hero { 1.0 } else { 0.6 }),
  }
}

fn expect_room_for_everyone(chronicle: Chronicle, told: Int) {
  (river, places) = (chronicle.rivers[told], spots(chronicle, told))
  carrier = chronicle.hero.map(hero => river.swimmer_for(hero))
  patches = Animal.all.filter(animal => not river.is_riding(animal)).map(animal => {
    is_hero = animal == chronicle.hero
    patch(
      places[Int(animal)],
      river.riders_of(animal).size,
      is_hero,
      animal == carrier and not is_hero,
    )
  })

  for i, one in patches {
    expect one.left >= 0.0 and one.right <= 10.0 and one.bottom <= 11.1
    for another in patches[..i] {
      is_beside = one.right <= another.left or another.right <= one.left
      expect is_beside or one.bottom <= another.top or another.bottom <= one.top
    }
  }
}

test "whenever there's a move to choose, each swimmer has water of its own" (
  hero: Animal,
  seed: u32,
) {
  chronicle = random_race(hero, seed).chronicle
  var choices = 0
  for told, verse in chronicle.verses {
    if verse == :keep_on(hero) or (verse is :act(it) and it.doer == hero) {
      expect_room_for_everyone(chronicle, told)
      choices += 1
    }
  }

  expect choices == 6
}

test "there's room for the fullest backs, wherever they are in the race" {
  riders: List<Animal> = [:mouse, :frog, :hedgehog, :hare, :duck]
  on_tortoise = each(0..=5)
  boarding = riders[..on_tortoise].map(rider => act(rider, :ride, :tortoise))
    + riders[on_tortoise..].filter(rider => rider != :duck).map(rider => act(rider, :ride, :bear))
  for stretch in Stretch.all {
    chronicle = chronicle_of(boarding + [Event.enter(stretch), :swim, :swim])
    for told in 1..=2 {
      expect_room_for_everyone(chronicle, boarding.size + 1 + told)
    }
  }
}

test "a pack is only spread out where it's too tight" {
  tails = List.filled(7, 170)
  roomy = [800, 700, 600, 500, 400, 300, 200]
  expect spread_out(roomy, tails) == roomy
  expect spread_out([800, 500, 500, 490, 400, 300, 200], tails)
    == [800, 500, 485, 470, 400, 300, 200]
  expect spread_out(List.filled(7, 200), tails) == [500, 245, 230, 215, 200, 185, 170]
}
