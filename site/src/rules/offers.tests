import ./almanac { Almanac }

test "every move is offered once, and no cry for help is left off the shortlist" (
  hero: Animal,
  seed: u32,
) {
  race = Race(hero, seed)
  offered = Kind.all.flat_map(kind => offers(race, kind))
  expect offered.size == race.moves().size - 1
  expect race.moves().all(move => move == :keep_on or offered.any(offer => offer.move() == move))
  expect shortlist(offers(race, :help)).count(offer => offer.deed == :rescue) == 2
}

test "the almanac gives the quality that each offer promised" (
  hero: Animal,
  seed: u32,
  picks: [u8; 6],
) {
  var race = Race(hero, seed), promised = List<(Int, Quality)>()
  for pick in picks {
    offered = Kind.all.flat_map(kind => offers(race, kind))
    offer = offered[Int(pick) % offered.size]
    promised.push((race.chronicle.verses.size, offer.quality))
    race.play(offer.move())
  }

  character = traits.character(Almanac(race.chronicle, 2027), hero)
  for (verse, quality) in promised {
    expect character.any(found => found.quality == quality and found.verses.has(verse))
  }
}
