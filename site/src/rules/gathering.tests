import ./person { Person }
import ./staging { almanac_of, finds }

fn guests_born_as(almanac: Almanac, animals: [Animal]) -> Party {
  var party = Party()
  for i, animal in animals {
    year = almanac.cycle.year_of(animal, 1900 + 12 * i)
    party.add(Person { name: "Guest {i}", year: "{year}" }) catch _ { panic("too many guests") }
  }

  party
}

test "a trait isn't repeated, even for another animal, until none is left" {
  // Nobody swims and a rescue costs lengths, so the Otter lands next to last, and the Fox last.
  almanac = almanac_of(finds(:otter, :rescue, :bear) + finds(:fox, :rescue, :elk))
  found = sketches(almanac, guests_born_as(almanac, [:otter, :fox, :fox, :otter, :bear]))
  expect found.map(it => it.animal) == [:otter, :fox, :fox, :otter, :bear]
  expect found.map(it => it.known_for.quality) == [:brave, :serene, :brave, :unhurried, :lucky]

  // Each is brave by their own animal's deed.
  expect found[0].known_for.verses == [1] and found[2].known_for.verses == [3]
  expect sketches(almanac, Party()).is_empty()
}
