import test_tabs { css, open_tab, role, wait }
import ./known_race

with test_tabs

test "the last stretch is watched to the far bank, and then the almanac opens at your year" {
  tab = open_tab(known_race.last_stretch)
  tab.click("Swim straight on")
  expect not tab.is_visible("Open the almanac")
  wait(1m)
  expect tab.count(css(".landed")) == 12
  expect tab.texts(role(:status))
    == ["The Moon named 2027 for the Duck. You came 7th, so 2033 is yours."]
  tab.click("Open the almanac")
  expect tab.is_visible("The Year of the Otter")
}

test "the wheel has the years in the order of landing" {
  tab = open_tab(known_race.finished)
  order = "Duck Boar Bear Badger Frog Hare Otter Fox Elk Tortoise Mouse Hedgehog"
  places = "1st 2nd 3rd 4th 5th 6th 7th 8th 9th 10th 11th 12th".split(' ').list()
  for rank, name in order.split(' ').list() {
    tab.click("{name}, {2027 + rank}")
    expect tab.is_visible("The Year of the {name}")
    expect tab.texts(css(".placing"))[0].starts_with(places[rank])
    expect tab.texts(css(".years li")) == List.filled_by(9, i => "{1931 + rank + 12 * i}")
  }
}

test "a year's traits each quote their verses" {
  tab = open_tab(known_race.finished)
  expect tab.is_visible("Those born in these years are cunning, brave and steady.")
  expect tab.texts(css(".trait b"))[..5] == ["II.4", "III.4", "IV.4", "V.4", "VI.4"]

  // The Elk repaid the Mouse, and repaid the Otter too.
  tab.click("Elk, 2035")
  expect tab.is_visible("Those born in these years are vengeful, brave and dependable.")
  expect tab.texts(css(".trait .verse"))[..2] == [
    "II.4 The Otter sprang off the Elk’s head, and the Elk went under.",
    "III.6 The Elk looked the Otter in the eye, there in the rocks, and swam on.",
  ]
}

test "the threads that are lit join an animal to those it met, and show how they parted" {
  tab = open_tab(known_race.finished)
  expect tab.count(css(".thread.lit")) == 5
  expect tab.attribute(css(".thread.lit.bitter"), "data-pair") == "elk-otter"

  // The Duck is at the top of the wheel, and the Otter is at the bottom.
  curve = tab.attribute(css(".thread[data-pair=duck-otter]"), "d") else ""
  expect curve.starts_with("M50.0 20.0Q") and curve.ends_with(" 80.0")

  // The years go clockwise, so the Badger, who came 4th, is on the right.
  expect (tab.attribute(css(".thread[data-pair=bear-badger]"), "d") else "").ends_with(" 80.0 50.0")
  tab.click("Mouse, 2037")
  expect tab.count(css(".thread.lit")) == 3
  expect tab.attribute(css(".thread.lit.bitter"), "data-pair") == "bear-mouse"
}
