import test_tabs { BrowserTab, css, open_tab }
import ./screens/known_race

with test_tabs

fn past_races(tab: BrowserTab) -> List<Text> {
  tab.visit("/")
  tab.texts(css(".past b"))
}

test "a race is listed once, as far as it has got, and can be picked up again" {
  tab = open_tab("/?race=2027-otter-7")
  tab.click("Swim straight on")
  expect past_races(tab) == ["The Otter is at the Reeds"]
  tab.click(css(".past a"))
  tab.click("Swim straight on")
  expect past_races(tab) == ["The Otter is at the Rapids"]
}

test "a race that you finish is kept, and one that you only read is not" {
  tab = open_tab(known_race.finished)
  expect past_races(tab) == []
  tab.visit(known_race.last_stretch)
  tab.click("Swim straight on")
  expect past_races(tab) == ["The Otter came 7th"]
  tab.click(css(".past a"))
  expect tab.is_visible("The Year of the Otter")
}

test "two tabs that race at the same time both keep their races" {
  (one, another) = (open_tab("/?race=2027-otter-7"), open_tab("/?race=2027-fox-7"))
  one.click("Swim straight on")
  another.click("Swim straight on")
  one.click("Skip ahead")
  one.click("Swim straight on")
  expect past_races(another) == ["The Otter is at the Rapids", "The Fox is at the Reeds"]
}

test "the newest twelve are kept, and a saved code that can't be run is passed over" {
  tab = open_tab("/")
  tab.store(:local, "races", `{"codes": ["junk", "2027-bear-7-ride.mouse", "2027-elk-1"]}`)
  expect past_races(tab) == ["The Elk is at the Shallows"]
  for seed in 0..12 {
    tab.visit("/?race=2027-fox-{seed}")
    tab.click("Swim straight on")
  }

  expect past_races(tab) == List.filled(12, "The Fox is at the Reeds")
}

// The code of a race in which the Fox has swum straight on through some of the six stretches.
fn swum(seed: Int, stretches: Int) -> Text { "2027-fox-{seed}{"-swim".repeat(stretches)}" }

fn tab_that_saved(codes: List<Text>) -> BrowserTab {
  tab = open_tab("/")
  tab.store(:local, "races", json.encode(Shelf { codes }))
  tab
}

fn swim_on(tab: BrowserTab, code: Str) {
  tab.visit("/?race={code}")
  tab.click("Swim straight on")
}

fn expect_past_races(tab: BrowserTab, codes: [Text]) {
  expect past_races(tab).size == codes.size
  for i, code in codes {
    expect tab.attribute(css(".past li:nth-child({i + 1}) a"), "href") == "?race={code}"
  }
}

test "thirteen races that are left after one move don't push an almanac off the list" {
  tab = open_tab(known_race.last_stretch)
  tab.click("Swim straight on")
  for seed in 1..=13 { swim_on(tab, swum(seed, 0)) }

  almanac = known_race.finished.replace("/?race=", "")
  expect_past_races(tab, List.filled_by(12, i => swum(13 - i, 1)) + [almanac])
  tab.click(css(".past li:last-child a"))
  expect tab.is_visible("The Year of the Otter")
}

test "a race that's finished moves to the top, and only the oldest finished one goes" {
  almanacs = List.filled_by(12, seed => swum(seed, 6))
  (newer, older) = (swum(20, 1), swum(21, 5))
  tab = tab_that_saved(almanacs[..3] + [newer] + almanacs[3..] + [older])
  expect past_races(tab).size == 14

  // It's finished from its last move, though it hasn't been watched to the far bank.
  swim_on(tab, older)
  expect_past_races(tab, [swum(21, 6)] + almanacs[..3] + [newer] + almanacs[3..11])
}

test "a list of twelve that was saved before opens whole, and loses nothing to a new race" {
  codes = List.filled_by(12, seed => swum(seed, if seed % 3 == 0 { 2 } else { 6 }))
  tab = open_tab("/")
  tab.store(:local, "races", `{"codes": ["` + codes.join(`", "`) + `"]}`)
  expect_past_races(tab, codes)
  swim_on(tab, swum(20, 0))
  expect_past_races(tab, [swum(20, 1)] + codes)
}
