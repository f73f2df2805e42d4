import test_tabs { BrowserTab, css, open_tab, role, wait }
import ./known_race

with test_tabs

fn heading(tab: BrowserTab) -> Text { tab.texts(css(".replay h2"))[0] }

test "a citation opens the river at that moment" {
  tab = open_tab(known_race.finished)
  tab.click(css(".citations b", text: "II.4"))
  expect heading(tab) == "Verse II.4, at the Reeds"
  expect tab.texts(css(".stage .lit .name")) == ["Otter", "Elk"]
  expect tab.attribute(css(".swimmer[data-animal=otter]"), "aria-label") == "Otter, swimming"
  expect tab.count(css(".emblem.betrayal")) == 1
  tab.click("Verse before")
  expect tab.attribute(css(".swimmer[data-animal=otter]"), "aria-label") == "Otter, riding the Elk"
  expect tab.texts(css(".replay [role=status]")) == ["The Hedgehog blundered into an old eel net."]

  tab.press("escape")
  tab.click(css(".citations b", text: "III.4"))
  expect heading(tab) == "Verse III.4, at the Rapids"
  expect tab.count(css(".emblem")) == 1 and tab.count(css(".emblem.betrayal")) == 0
}

// Presses a citation, and expects the replay to open at the verse that it quotes.
fn expect_replay_of(tab: BrowserTab, within: Str, number: Str, words: Str) {
  tab.click(css("{within} b", text: number))
  expect heading(tab).starts_with("Verse {number},")
  expect tab.texts(css(".replay [role=status]")) == [words]
  tab.press("escape")
}

test "a citation opens its own verse, wherever in the almanac it is" {
  ride = "The Otter begged a ride, and the Elk made room."
  spring = "The Otter sprang off the Elk’s head, and the Elk went under."
  tab = open_tab("{known_race.finished}&year1=1997&year2=1987")
  expect_replay_of(tab, ".grounds", "I.4", ride)
  expect_replay_of(tab, ".grounds + .trait", "II.4", spring)
  expect_replay_of(tab, ".trait + .trait", "II.4", spring)
  tab.type("Second person’s birth year", "2009")
  expect_replay_of(tab, ".trait", "II.4", spring)

  tab.click(role(:tab, "The years"))
  tab.click(css("summary"))
  expect_replay_of(tab, "details", "I.4", ride)
  tab.click(role(:tab, "The race"))
  expect_replay_of(tab, ".citations", "II.4", spring)
}

test "the chronicle has every verse, in order" {
  tab = open_tab(known_race.finished)
  tab.click(role(:tab, "The race"))
  parts = [("I", 10), ("II", 10), ("III", 13), ("IV", 10), ("V", 13), ("VI", 10), ("VII", 12)]
  expect tab.texts(css(".paper .verse b"))
    == parts.flat_map(((numeral, lines)) => List.filled_by(lines, i => "{numeral}.{i + 1}"))
}

test "the race can be watched again from end to end" {
  tab = open_tab(known_race.finished)
  tab.click(role(:tab, "The race"))
  expect tab.count(css(".paper h3")) == 7
  tab.click("See it from the start")
  tab.click("Verse before")
  expect heading(tab) == "Verse I.1, at the Shallows"
  tab.click("Play")
  wait(5m)
  tab.click("Verse after")
  expect heading(tab) == "Verse VII.12, at the Far Bank" and tab.count(css(".landed")) == 12
  tab.click("Play")
  expect heading(tab) == "Verse I.1, at the Shallows"
}

test "moving the slider stops the playing" {
  tab = open_tab(known_race.finished)
  tab.click(css(".citations b", text: "II.4"))
  tab.click("Play")
  tab.type("Verse", "3")
  wait(10s)
  expect heading(tab) == "Verse I.4, at the Shallows" and tab.is_visible("Play")
}
