import test_tabs { BrowserTab, css, open_tab, role, wait }
import ./known_race

with test_tabs

fn heading(tab: BrowserTab) -> Text { tab.texts(css(".replay h2"))[0] }

test "a citation opens the river at that moment" {
  tab = open_tab(known_race.finished)
  tab.click(css(".citations b", text: "II.4"))
  expect heading(tab) == "Verse II.4, at the Reeds"
  expect tab.texts(css(".stage .lit .name")) == ["Otter", "Elk"]
  expect tab.attribute(css(".swimmer[data-animal=otter]"), "aria-label") == "Otter, swimming"
  expect tab.count(css(".emblem.betrayal")) == 1
  tab.click("Verse before")
  expect tab.attribute(css(".swimmer[data-animal=otter]"), "aria-label") == "Otter, riding the Elk"

  tab.press("escape")
  tab.click(css(".citations b", text: "III.4"))
  expect heading(tab) == "Verse III.4, at the Rapids"
  expect tab.count(css(".emblem")) == 1 and tab.count(css(".emblem.betrayal")) == 0
}

test "the race can be watched again from end to end" {
  tab = open_tab(known_race.finished)
  tab.click(role(:tab, "The race"))
  expect tab.count(css(".paper h3")) == 7
  tab.click("See it from the start")
  tab.click("Verse before")
  expect heading(tab) == "Verse I.1, at the Shallows"
  tab.click("Play")
  wait(5m)
  tab.click("Verse after")
  expect heading(tab) == "Verse VII.12, at the Far Bank" and tab.count(css(".landed")) == 12
  tab.click("Play")
  expect heading(tab) == "Verse I.1, at the Shallows"
}

test "moving the slider stops the playing" {
  tab = open_tab(known_race.finished)
  tab.click(css(".citations b", text: "II.4"))
  tab.click("Play")
  tab.type("Verse", "3")
  wait(10s)
  expect heading(tab) == "Verse I.4, at the Shallows" and tab.is_visible("Play")
}
