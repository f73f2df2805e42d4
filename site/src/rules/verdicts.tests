import ./events { Deed, Event }
import ./staging { act, almanac_of, finds, random_race }

fn fox_and_hare(events: [Event]) -> (Bond, Animal, List<Int>) {
  found = verdict(almanac_of(events), :fox, :hare)
  (found.bond, found.first, found.verses)
}

test "two who met are judged by all that passed between them" {
  (fox_helps, fox_wrongs) = (finds(:fox, :rescue, :hare), finds(:fox, :abandon, :hare))
  (hare_helps, hare_wrongs) = (finds(:hare, :rescue, :fox), finds(:hare, :abandon, :fox))
  expect fox_and_hare(fox_helps) == (:indebted, :fox, [1])
  expect fox_and_hare([act(:hare, :ride, :fox)]) == (:indebted, :fox, [0])
  expect fox_and_hare(fox_helps + hare_helps) == (:sworn, :hare, [1, 3])
  expect fox_and_hare(hare_wrongs) == (:grudge, :hare, [1])
  expect fox_and_hare(fox_helps + hare_wrongs) == (:soured, :hare, [1, 3])
  expect fox_and_hare(hare_wrongs + fox_wrongs) == (:feud, :fox, [1, 4])
  expect fox_and_hare(hare_wrongs + fox_helps) == (:mended, :fox, [1, 4])
}

test "two who never met are judged by an animal that both did" {
  hare_is_wronged = finds(:bear, :abandon, :hare)
  hare_is_helped = finds(:bear, :rescue, :hare)
  fox_wrongs = finds(:fox, :abandon, :bear)
  fox_is_wronged = finds(:bear, :abandon, :fox)
  expect fox_and_hare(fox_is_wronged + hare_is_wronged).0 == :fellow_victims
  expect fox_and_hare(fox_wrongs + finds(:hare, :abandon, :bear)).0 == :accomplices
  expect fox_and_hare(fox_wrongs + hare_is_wronged) == (:avenged, :fox, [1, 4])
  expect fox_and_hare(fox_wrongs + hare_is_helped) == (:at_odds, :fox, [1, 4])
  expect fox_and_hare(fox_is_wronged + hare_is_helped) == (:divided, :fox, [1, 4])
  expect fox_and_hare(finds(:fox, :rescue, :bear) + hare_is_helped).0 == :mutual_friend
}

test "a third links two strangers, whatever it was to each and whichever landed first" {
  // Nobody swims, so the deeds alone decide which of the two lands first.
  (fox_deed, hare_deed) = (each(Deed.rescue, Deed.abandon), each(Deed.rescue, Deed.abandon))
  third = each(Animal.mouse, Animal.bear)
  with_fox = each(finds(:fox, fox_deed, third), finds(third, fox_deed, :fox))
  with_hare = each(finds(:hare, hare_deed, third), finds(third, hare_deed, :hare))
  found = verdict(almanac_of(with_fox + with_hare), :fox, :hare)
  expect found.third == third and found.verses.sorted() == [1, with_fox.size + 1]
}

test "of several thirds, the one with the strongest story is chosen" {
  (friend, bully) = each((Animal.mouse, Animal.bear), (Animal.bear, Animal.mouse))
  befriended = finds(friend, :rescue, :fox) + finds(friend, :rescue, :hare)
  bullied = finds(bully, :abandon, :fox) + finds(bully, :abandon, :hare)
  found = verdict(almanac_of(befriended + bullied), :fox, :hare)
  expect found.bond == :fellow_victims and found.third == bully
}

test "a friendship that ended in betrayal doesn't make a mutual friend" {
  events = finds(:fox, :rescue, :bear) + finds(:bear, :rescue, :hare) + finds(:bear, :abandon, :fox)
  expect fox_and_hare(events) == (:divided, :fox, [5, 3])
}

test "strangers are judged by how they landed" {
  // The order begins Elk, Hare, Bear, Fox.
  almanac = almanac_of([:swim])
  expect verdict(almanac, :fox, :hare)
    == Verdict { bond: :neck_and_neck, first: :hare, second: :fox, verses: [2, 4] }
  expect verdict(almanac, :fox, :elk)
    == Verdict { bond: :distant, first: :elk, second: :fox, verses: [1, 4] }
  expect verdict(almanac, :fox, :fox).bond == :mirror
}

test "a verdict is the same whoever asks, and cites only verses about the pair" (
  seed: u32,
  one: Animal,
  another: Animal,
) {
  almanac = Almanac(random_race(one, seed).chronicle, 2027)
  found = verdict(almanac, one, another)
  expect found == verdict(almanac, another, one)
  cited = found.verses.map(verse => almanac.chronicle.verses[verse])
  expect cited.all(event => event.names(one) or event.names(another))
  expect cited.any(event => event.names(one)) and cited.any(event => event.names(another))
}

fn bonds_with(moons: Int) -> List<Bond> { Bond.all.filter(bond => bond.harmony == moons) }

test "the moons that each bond gets" {
  expect bonds_with(1) == [:grudge, :feud]
  expect bonds_with(2) == [:soured, :at_odds, :divided]
  expect bonds_with(3) == [:accomplices, :neck_and_neck, :distant, :mirror]
  expect bonds_with(4) == [:indebted, :mended, :fellow_victims, :avenged, :mutual_friend]
  expect bonds_with(5) == [:sworn]
}
