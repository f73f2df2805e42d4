import test_tabs { BrowserTab, css, open_tab }
import ./screens/known_race

with test_tabs

fn listed(tab: BrowserTab) -> List<Text> {
  tab.visit("/")
  tab.texts(css(".past b"))
}

test "a race is listed once, as far as it has got, and can be picked up again" {
  tab = open_tab("/?race=2027-otter-7")
  tab.click("Swim straight on")
  expect listed(tab) == ["The Otter is at the Reeds"]
  tab.click(css(".past a"))
  tab.click("Swim straight on")
  expect listed(tab) == ["The Otter is at the Rapids"]
}

test "a race that you finish is kept, and one that you only read is not" {
  tab = open_tab(known_race.finished)
  expect listed(tab) == []
  tab.visit(known_race.last_stretch)
  tab.click("Swim straight on")
  expect listed(tab) == ["The Otter came 7th"]
  tab.click(css(".past a"))
  expect tab.is_visible("The Year of the Otter")
}

test "two tabs that race at the same time both keep their races" {
  (one, another) = (open_tab("/?race=2027-otter-7"), open_tab("/?race=2027-fox-7"))
  one.click("Swim straight on")
  another.click("Swim straight on")
  one.click("Skip ahead")
  one.click("Swim straight on")
  expect listed(another) == ["The Otter is at the Rapids", "The Fox is at the Reeds"]
}

test "the newest twelve are kept, and a saved code that can't be run is passed over" {
  tab = open_tab("/")
  tab.store(:local, "races", `{"codes": ["junk", "2027-bear-7-ride.mouse", "2027-elk-1"]}`)
  expect listed(tab) == ["The Elk is at the Shallows"]
  for seed in 0..12 {
    tab.visit("/?race=2027-fox-{seed}")
    tab.click("Swim straight on")
  }

  expect listed(tab) == List.filled(12, "The Fox is at the Reeds")
}
