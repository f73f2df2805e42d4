import test_tabs { BrowserTab, css, open_tab, role, wait }

with test_tabs

// In this race the Boar and the Bear begin in the mud.
const start = "/?race=2027-otter-7"

fn newest_verse(tab: BrowserTab) -> Text { tab.texts(css(".so-far li b"))[0] }

test "a stretch is told a verse at a time, and stops at the next choice" {
  tab = open_tab(start)
  expect newest_verse(tab) == "I.3"
  tab.click("Swim straight on")
  expect tab.texts(role(:status)) == ["The Otter swam straight on."]
  wait(1600ms)
  expect tab.texts(role(:status)) == ["The Elk took the Duck aboard without being asked."]
  expect tab.texts(css(".lit .name")) == ["Duck", "Elk"]
  expect not tab.is_visible("Swim straight on")
  wait(1m)
  expect newest_verse(tab) == "II.3" and tab.is_visible("Swim straight on")
  expect tab.texts(css(".course [aria-current]")) == ["reeds"]
}

test "skipping, or reloading in the middle of a telling, ends up in the same place" {
  tab = open_tab(start)
  tab.click("Swim straight on")
  wait(2s)
  if each(true, false) { tab.click("Skip ahead") } else { tab.reload() }
  expect newest_verse(tab) == "II.3"
  wait(1m)
  expect newest_verse(tab) == "II.3" and tab.address() == "{start}-swim"
}

test "the picture shows who is riding, who is in trouble and who leads" {
  tab = open_tab("{start}-swim")
  expect tab.count(css(".riding")) == 3 and tab.count(css(".snagged")) == 2
  expect tab.attribute(css(".swimmer[data-animal=fox]"), "aria-label") == "Fox, riding the Elk"
  expect tab.attribute(css(".swimmer[data-animal=frog]"), "aria-label") == "Frog, in trouble"
  expect tab.texts(css(".swimmer[data-animal=hare] .rank")) == ["1"]
}

test "a rival that climbs on you isn't said to have had your leave, in the race or its almanac" {
  frog = "/?race=2027-frog-1-abandon.bear"
  verse = "I.8 The Hedgehog climbed onto the Frog’s back."
  tab = open_tab(frog)
  expect tab.texts(css(".so-far li")).has(verse)
  tab.visit("{frog}{"-swim".repeat(5)}")
  tab.click(role(:tab, "The race"))
  expect tab.texts(css(".paper .verse")).has(verse)
}
