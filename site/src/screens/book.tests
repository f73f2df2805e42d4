import test_tabs { BrowserTab, css, open_tab, role, wait }
import ../rules/animals { Animal }
import ./any_tab { lit_animals }
import ./known_race

with test_tabs

test "the last stretch is watched to the far bank, and then the almanac opens at your year" {
  tab = open_tab(known_race.last_stretch)
  tab.click("Swim straight on")
  expect not tab.is_visible("Open the almanac")
  wait(1m)
  expect tab.count(css(".landed")) == 12
  expect tab.texts(role(:status))
    == ["The Moon named 2027 for the Duck. You came 7th, so 2033 is yours."]
  tab.click("Open the almanac")
  expect tab.is_visible("The Year of the Otter")
}

test "the wheel has the years in the order of landing" {
  tab = open_tab(known_race.finished)
  order = "Duck Boar Bear Badger Frog Hare Otter Fox Elk Tortoise Mouse Hedgehog"
  places = "1st 2nd 3rd 4th 5th 6th 7th 8th 9th 10th 11th 12th".split(' ').list()
  for rank, name in order.split(' ').list() {
    tab.click("{name}, {2027 + rank}")
    expect tab.is_visible("The Year of the {name}")
    expect tab.texts(css(".placing"))[0].starts_with(places[rank])
    expect tab.has_text(css(".placing"), "the hero of this race") == (name == "Otter")
    expect tab.attribute(css(".medallion .face"), "data-animal") == name.lower_ascii()
    expect tab.attribute(css(".wheel button.lit .face"), "data-animal") == name.lower_ascii()
    expect tab.texts(css(".years li")) == List.filled_by(9, i => "{1931 + rank + 12 * i}")
  }
}

test "a year's traits each quote their verses" {
  tab = open_tab(known_race.finished)
  expect tab.is_visible("Those born in these years are cunning, brave and steady.")
  expect tab.texts(css(".trait b"))[..5] == ["II.4", "III.4", "IV.4", "V.4", "VI.4"]

  // The Elk repaid the Mouse, and repaid the Otter too.
  tab.click("Elk, 2035")
  expect tab.is_visible("Those born in these years are vengeful, brave and dependable.")
  expect tab.texts(css(".trait .verse"))[..2] == [
    "II.4 The Otter sprang off the Elk’s head, and the Elk went under.",
    "III.6 The Elk looked the Otter in the eye, there in the rocks, and swam on.",
  ]
}

// Each trait on the page, folded away or not, with the numbers of the verses under it.
fn traits_shown(tab: BrowserTab) -> Text {
  if tab.count(css("summary")) > 0 { tab.click(css("summary")) }
  tab.texts(css(".trait h3, .trait b")).join(" ")
}

test "a year's page has all of its animal's conduct, with the strongest trait first" {
  tab = open_tab(known_race.finished)
  expect traits_shown(tab)
    == "Cunning II.4 Brave III.4 Steady IV.4 V.4 VI.4 Dependable III.10 V.11 Resourceful I.4 "
      + "Wary IV.5 Lucky III.9 V.6 Guarded III.6 Respected VI.9 Moderate VII.7"

  // The Hare rescued the Bear (I.7), who then carried it (III.11), and was rescued again (IV.6).
  tab.click("Bear, 2029")
  expect traits_shown(tab)
    == "Ruthless II.6 Dependable I.8 VI.8 Loyal I.7 III.11 Lucky I.7 IV.6 Eager VII.3"
  expect tab.texts(css("summary")) == ["They are also lucky and eager"]
  expect tab.texts(css(".trait p"))[0].starts_with("They will carry you a long way")

  // Only the deeds are colored, and only the ditching as a betrayal.
  expect tab.texts(css(".trait .betrayal b")) == ["II.6"]
  expect tab.texts(css(".trait .kindness b")) == ["I.8", "VI.8", "I.7", "III.11", "I.7", "IV.6"]
}

test "no year's page has a trait without a verse about its animal" {
  // In the second race, the Elk is generous to the Duck.
  tab = open_tab(each(known_race.finished, "/?race=2027-otter-7{"-swim".repeat(6)}"))
  for animal in Animal.all {
    tab.click(css(".wheel button[aria-label^={animal.title}]"))
    expect traits_shown(tab).contains("VII.")
    expect tab.count(css(".trait:has(.verse)")) == tab.count(css(".trait"))
    expect tab.texts(css(".trait .verse")).all(verse => verse.contains(animal.title))
  }
}

test "the threads that are lit join an animal to those it met, and show how they parted" {
  tab = open_tab(known_race.finished)
  expect tab.count(css(".thread.lit")) == 5
  expect tab.attribute(css(".thread.lit.bitter"), "data-pair") == "elk-otter"

  // The Duck is at the top of the wheel, and the Otter is at the bottom.
  curve = tab.attribute(css(".thread[data-pair=duck-otter]"), "d") else ""
  expect curve.starts_with("M50.0 20.0Q") and curve.ends_with(" 80.0")

  // The years go clockwise, so the Badger, who came 4th, is on the right.
  expect (tab.attribute(css(".thread[data-pair=bear-badger]"), "d") else "").ends_with(" 80.0 50.0")
  tab.click("Mouse, 2037")
  expect tab.count(css(".thread.lit")) == 3
  expect tab.attribute(css(".thread.lit.bitter"), "data-pair") == "bear-mouse"
}

test "every pair that met has a thread, and only those that parted badly are bitter" {
  tab = open_tab(known_race.finished)
  expect tab.count(css(".thread")) == 15 and tab.count(css(".thread.bitter")) == 3
  for pair in ["elk-otter", "bear-mouse", "frog-tortoise"] {
    expect tab.count(css(".thread.bitter[data-pair={pair}]")) == 1
  }

  expect tab.texts(css(".legend .bitter")) == ["parted badly"]
  expect tab.texts(css(".legend .warm")) == ["parted as friends"]
}

test "a party lights its animals and the threads between them, and the race lights every thread" {
  tab = open_tab("{known_race.fox_finished}#guest=Ana-1990&guest=Bo-1989&guest=Cy-1994")
  expect lit_animals(tab) == ["Frog", "Boar", "Fox"] and tab.count(css(".thread.lit")) == 3
  for pair in ["frog-boar", "fox-frog", "boar-fox"] {
    expect tab.count(css(".thread.lit[data-pair={pair}]")) == 1
  }

  tab.click(role(:tab, "The race"))
  expect lit_animals(tab) == [] and tab.count(css(".thread.lit")) == 15
}
