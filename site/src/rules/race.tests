import ./staging { act, random_race }

test "a race crosses each stretch once, and the hero makes one move in each" (
  hero: Animal,
  seed: u32,
) {
  verses = random_race(hero, seed).chronicle.verses
  expect verses.filter(verse => verse is :enter(_)) == Stretch.all.map(it => Event.enter(it))
  expect verses.count(verse => verse == :swim) == 6
  expect verses.count(verse => verse == :keep_on(hero) or (verse is :act(it) and it.doer == hero))
    == 6
}

test "no back is overloaded at any moment of a race" (hero: Animal, seed: u32) {
  for river in random_race(hero, seed).chronicle.rivers {
    for carrier in Animal.all {
      expect river.riders_of(carrier).sum(rider => Int(rider.weight)) <= carrier.bears
    }
  }
}

test "the hero always has someone to rescue or pass by at the start" (hero: Animal, seed: u32) {
  moves = Race(hero, seed).moves()
  expect moves.count(move => move is :act(:rescue, _)) == 2
  expect moves.count(move => move is :act(:abandon, _)) == 2
}

test "rivals remember: none helps or carries an animal that it's bitter toward" (
  hero: Animal,
  seed: u32,
) {
  var so_far = Chronicle()
  for verse in random_race(hero, seed).chronicle.verses {
    if verse is :act(it) and not it.deed.is_betrayal and it.giver() != hero {
      expect so_far.feeling(it.giver(), it.receiver()) != :bitter
    }

    so_far.write(verse)
  }
}

test "whoever is asked to share a ride, and any rival who asks, bears the other no grudge" (
  hero: Animal,
  seed: u32,
) {
  var so_far = Chronicle()
  for verse in random_race(hero, seed).chronicle.verses {
    if verse is :act(it) and it.deed is :ride | :carry {
      expect so_far.feeling(it.other, it.doer) != :bitter
      expect it.doer == hero or so_far.feeling(it.doer, it.other) != :bitter
    }

    so_far.write(verse)
  }
}

test "in a whole race, only a friend rescues an animal that has betrayed twice" (
  hero: Animal,
  seed: u32,
) {
  var so_far = Chronicle(), betrayals = [0; 12]
  for verse in random_race(hero, seed).chronicle.verses {
    if verse is :act(it) {
      if it.deed == :rescue and it.doer != hero and betrayals[Int(it.other)] >= 2 {
        expect so_far.feeling(it.doer, it.other) == :grateful
      }

      if it.deed.is_betrayal { betrayals[Int(it.doer)] += 1 }
    }

    so_far.write(verse)
  }
}

test "no move is allowed once the race is over" { expect random_race(:otter, 1).moves().is_empty() }

test "the hero is never taken aboard without choosing to be" (hero: Animal, seed: u32) {
  verses = random_race(hero, seed).chronicle.verses
  expect not verses.any(verse => verse is :act(it) and it.deed == :carry and it.other == hero)
}
