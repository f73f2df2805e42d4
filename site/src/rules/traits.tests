import ./events { Event }
import ./staging { act, almanac_of, finds, random_race }

fn traits_of(events: [Event], animal: Animal) -> List<(Quality, List<Int>)> {
  character(almanac_of(events), animal).map(found => (found.quality, found.verses))
}

test "an animal that did nothing is still known by how it landed" {
  // Verse 0 is the swim, and the Elk lands first and the Otter last.
  expect traits_of([:swim], :elk) == [(:triumphant, [1])]
  expect traits_of([:swim], :otter) == [(:serene, [12])]
}

test "a deed marks both animals, and doing it twice counts for more" {
  events = [
    :snag(:hare),
    :snag(:duck),
    act(:fox, :rescue, :hare),
    act(:fox, :rescue, :duck),
    act(:mouse, :ride, :fox),
    act(:fox, :ditch, :mouse),
  ]

  expect traits_of(events, :fox)[..3] == [(:brave, [2, 3]), (:ruthless, [5]), (:dependable, [4])]
  expect traits_of(events, :hare)[0] == (:lucky, [2])
}

// What the Hare becomes by doing `reply` to the Fox, after the Fox did `deed` to it.
fn after_replying(deed: Deed, reply: Deed) -> Quality {
  events = [:snag(:hare), act(:fox, deed, :hare)]
  freed: List<Event> = if deed == :abandon { [:struggle(:hare)] } else { [] }
  traits_of(events + freed + [:snag(:fox), act(:hare, reply, :fox)], :hare)[0].0
}

test "a deed that answers another is read in its light" {
  expect after_replying(:rescue, :rescue) == :loyal
  expect after_replying(:rescue, :abandon) == :faithless
  expect after_replying(:abandon, :rescue) == :forgiving
  expect after_replying(:abandon, :abandon) == :vengeful
}

// What the Hare becomes by doing `reply` to the Fox, after the Fox did two deeds to it.
fn after_two_deeds(earlier: Deed, later: Deed, reply: Deed) -> List<Quality> {
  deeds = finds(:fox, earlier, :hare) + finds(:fox, later, :hare)
  traits_of(deeds + finds(:hare, reply, :fox), :hare)
    .filter(((_, verses)) => verses.has(deeds.size + 1))
    .map(((quality, _)) => quality)
}

test "a kindness that was undone, or a wrong that was mended, is no longer answered" {
  expect after_two_deeds(:rescue, :abandon, :rescue) == [:forgiving]
  expect after_two_deeds(:rescue, :abandon, :abandon) == [:vengeful]
  expect after_two_deeds(:abandon, :rescue, :rescue) == [:loyal]
  expect after_two_deeds(:abandon, :rescue, :abandon) == [:faithless]
}

test "all of an animal's conduct is in its character, once" (hero: Animal, seed: u32) {
  almanac = Almanac(random_race(hero, seed).chronicle, 2027)
  for animal in Animal.all {
    var conduct = List<Int>()
    for verse, event in almanac.chronicle.verses {
      if event.names(animal) and event is not :snag(_) { conduct.push(verse) }
    }

    expect character(almanac, animal).flat_map(found => found.verses).sorted() == conduct
  }
}

test "revenge is quoted with the wrong that it answered" {
  almanac = almanac_of([
    act(:hare, :ride, :fox), act(:fox, :ditch, :hare), :snag(:fox), act(:hare, :abandon, :fox),
  ])
  strongest = character(almanac, :hare)[0]
  expect strongest.quality == :vengeful and citations(almanac.chronicle, strongest) == [1, 3]
}

test "every trait is quoted with its own verses, and with none twice" (hero: Animal, seed: u32) {
  almanac = Almanac(random_race(hero, seed).chronicle, 2027)
  for found in Animal.all.flat_map(animal => character(almanac, animal)) {
    cited = citations(almanac.chronicle, found)
    expect Set.of(cited).size == cited.size
    if found.quality is :loyal | :forgiving | :faithless | :vengeful {
      expect found.verses.all(verse => cited.has(verse)) and cited[0] < found.verses[0]
    } else {
      expect cited == found.verses
    }
  }
}
