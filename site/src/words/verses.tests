import ../rules/almanac { Almanac }
import ../rules/staging { act, almanac_of, random_race }

test "verses are numbered within their stretch, and told in its words" {
  chronicle = almanac_of([
    :enter(:shallows), :swim, :enter(:reeds), :snag(:hare), act(:fox, :abandon, :hare),
  ]).chronicle
  lines = List.filled_by(6, i => "{number(chronicle, i)} {text(chronicle, i)}")
  expect lines[1] == "I.2 The Elk led them out of the Shallows."
  expect lines[3] == "II.2 The Hare blundered into an old eel net."
  expect lines[4] == "II.3 The Fox left the Hare in the net, and took the good current."
  expect lines[5] == "VII.1 The Elk was first up the far bank."
}

test "each verse has its own number, and a deed names its doer first" (hero: Animal, seed: u32) {
  chronicle = Almanac(random_race(hero, seed).chronicle, 2027).chronicle
  expect Set.of(List.filled_by(chronicle.verses.size, i => number(chronicle, i))).size
    == chronicle.verses.size
  for i, verse in chronicle.verses {
    :act(it) = verse else continue
    expect text(chronicle, i).starts_with("The {it.doer.title} ")
    expect text(chronicle, i).contains("the {it.other.title}")
  }
}
