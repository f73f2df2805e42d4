import ../rules/almanac { Almanac }
import ../rules/staging { act, almanac_of, chronicle_of, random_race }

test "verses are numbered within their stretch, and told in its words" {
  chronicle = almanac_of([
    :enter(:shallows), :swim, :enter(:reeds), :snag(:hare), act(:fox, :abandon, :hare),
  ]).chronicle
  lines = List.filled_by(6, i => "{number(chronicle, i)} {text(chronicle, i)}")
  expect lines[1] == "I.2 The Elk led them out of the Shallows."
  expect lines[3] == "II.2 The Hare blundered into an old eel net."
  expect lines[4] == "II.3 The Fox left the Hare in the net, and took the good current."
  expect lines[5] == "VII.1 The Elk was first up the far bank."
}

test "each verse has its own number, and a deed names its doer first" (hero: Animal, seed: u32) {
  chronicle = Almanac(random_race(hero, seed).chronicle, 2027).chronicle
  expect Set.of(List.filled_by(chronicle.verses.size, i => number(chronicle, i))).size
    == chronicle.verses.size
  for i, verse in chronicle.verses {
    :act(it) = verse else continue
    expect text(chronicle, i).starts_with("The {it.doer.title} ")
    expect text(chronicle, i).contains("the {it.other.title}")
  }
}

// The last of these events as it's told in the Reeds, in an even verse and in an odd one.
fn tellings(events: [Event]) -> List<Text> {
  [10, 11].map(verse => {
    padding = List.filled(verse + 1 - events.size, Event.enter(:reeds))
    text(chronicle_of(padding + events), verse)
  })
}

fn twice(words: Str) -> List<Text> { [words, words] }

test "each kindness is told the way round that it happened" {
  expect tellings([act(:fox, :ride, :bear)])
    == ["The Fox climbed onto the Bear’s back.", "The Fox begged a ride, and the Bear made room."]
  expect tellings([act(:bear, :carry, :fox)])
    == twice("The Bear took the Fox aboard without being asked.")
  expect tellings([:snag(:bear), act(:fox, :rescue, :bear)]) == [
    "The Fox heard the Bear cry out in the net, and went to the rescue.",
    "The Fox turned aside and hauled the Bear out of the net.",
  ]
  expect tellings([act(:fox, :push, :bear)]) == [
    "The Fox put a shoulder behind the Bear, and pushed.",
    "The Fox gave up a stroke to push the Bear ahead.",
  ]
  expect tellings([act(:fox, :ride, :bear), act(:fox, :thank, :bear)])
    == twice("The Fox slid off the Bear’s back, and said thank you.")
}

test "each betrayal is told the way round that it happened" {
  aboard = act(:fox, :ride, :bear)
  expect tellings([:snag(:bear), act(:fox, :abandon, :bear)]) == [
    "The Fox left the Bear in the net, and took the good current.",
    "The Fox looked the Bear in the eye, there in the net, and swam on.",
  ]
  expect tellings([aboard, act(:bear, :ditch, :fox)])
    == twice("The Bear rolled over, and tipped the Fox into the river.")
  expect tellings([aboard, act(:fox, :spring, :bear)])
    == twice("The Fox sprang off the Bear’s head, and the Bear went under.")
}

test "a rider that gets off for a deed is said to, and so is the animal that it left" {
  aboard = act(:fox, :ride, :bear)
  expect tellings([aboard, :snag(:hare), act(:fox, :rescue, :hare)])
    == twice("The Fox got off the Bear and freed the Hare from the net.")
  expect tellings([aboard, :snag(:bear), act(:fox, :rescue, :bear)])
    == twice("The Fox got off the Bear and freed it from the net.")
  expect tellings([aboard, act(:fox, :ride, :elk)])
    == twice("The Fox got off, and left the Bear for the Elk’s back.")
}

test "nobody leaves a back untold, or is said to when it didn't" (hero: Animal, seed: u32) {
  chronicle = random_race(hero, seed).chronicle
  for verse in 0..chronicle.verses.size {
    (before, after) = (chronicle.rivers[verse], chronicle.rivers[verse + 1])
    words = text(chronicle, verse)
    var has_left = false
    for rider in Animal.all {
      mount = before.carrier_of(rider) else continue
      if after.carrier_of(rider) == mount { continue }
      has_left = true
      expect words.contains(rider.title) and words.contains(mount.title)
    }

    expect has_left == ["got off", "slid off", "sprang off", "tipped"].any(it => words.contains(it))
  }
}

test "the hero is never said to agree to a rider that climbed on" (hero: Animal, seed: u32) {
  chronicle = Almanac(random_race(hero, seed).chronicle, 2027).chronicle
  for i, verse in chronicle.verses {
    if verse is :act(it) and it.deed == :ride and it.other == hero {
      expect text(chronicle, i) == "The {it.doer.title} climbed onto the {hero.title}’s back."
    }
  }
}

test "a verse that isn't a deed tells of the river as that verse left it" {
  expect tellings([:keep_on(:fox)]) == twice("The Fox swam straight on.")
  expect tellings([act(:fox, :ride, :bear), :keep_on(:fox)])
    == twice("The Fox sat tight on the Bear’s back.")
  expect tellings([:snag(:fox), :struggle(:fox)])
    == twice("Nobody freed the Fox, who fought clear of the net alone.")

  // The Mouse is ahead of the rest on a tie until they swim, and the Duck loves the Reeds.
  expect tellings([:swim]) == twice("The Duck led them out of the Reeds.")
}

test "each landing is told with its place" {
  chronicle = almanac_of([:swim]).chronicle
  expect text(chronicle, 1) == "The Elk was first up the far bank."
  expect text(chronicle, 2) == "The Hare came ashore 2nd."
  expect text(chronicle, 3) == "The Bear came ashore 3rd."
  expect text(chronicle, 11) == "The Duck came ashore 11th."
  expect text(chronicle, 12) == "The Otter came ashore last of all."
}

test "each stretch has its own numeral, name and hazard" {
  (stretch, numeral, name, snag, trap) = each(
    (Stretch.shallows, "I", "the Shallows", "black mud", "the mud"),
    (Stretch.reeds, "II", "the Reeds", "eel net", "the net"),
    (Stretch.rapids, "III", "the Rapids", "the rocks", "the rocks"),
    (Stretch.fog, "IV", "the Fog", "of driftwood", "the driftwood"),
    (Stretch.whirlpool, "V", "the Whirlpool", "the spin", "the spin"),
    (Stretch.lilies, "VI", "the Lilies", "lily stems", "the stems"),
  )

  chronicle = chronicle_of([:enter(stretch), :snag(:fox), :struggle(:fox)])
  expect text(chronicle, 0).contains(name) and place(chronicle, 0) == name
  expect text(chronicle, 1).contains(snag) and text(chronicle, 2).contains(trap)
  expect number(chronicle, 2) == "{numeral}.3"
}
