import clock { FakeClock }
import test_tabs { BrowserTab, css, open_blank_tab, open_tab, role, wait }
import time
import ./screens/known_race

with test_tabs

fn clock_at(moment: Str) -> FakeClock {
  FakeClock { ms: (time.parse(moment) else panic("that isn't a time")).ms() }
}

fn swim_across(tab: BrowserTab) {
  for _ in 0..6 {
    tab.click("Swim straight on")
    tab.click("Skip ahead")
  }
}

// The year that the winner has on the wheel, and the almanac's title.
fn first_year(tab: BrowserTab) -> (Text, Text) {
  (tab.texts(css(".wheel button"))[0], tab.texts(css("h1"))[0])
}

test "the winner names the year in which the race was started, by UTC"
    with Clock = clock_at("2031-12-31T23:58:00Z") {
  // It's already 2032 in Tokyo, and will be everywhere before the race is over.
  tab = open_blank_tab()
  tab.set_time_zone("Asia/Tokyo")
  tab.visit("/")
  tab.click("Race as the Otter")
  expect tab.address().starts_with("/?race=2031-otter-")

  wait(24h)
  swim_across(tab)
  expect tab.has_text(role(:status), "The Moon named 2031 for")
  tab.click("Open the almanac")
  expect first_year(tab) == ("2031", "The Almanac of 2031")

  tab.click("Run a new race")
  tab.click("Race as the Otter")
  expect tab.address().starts_with("/?race=2032-otter-")
}

test "a link keeps the year of its race, whenever it's opened" {
  // The Duck won and the Boar came 2nd. In the almanac of 2027, these years are the Elk's and the
  // Tortoise's.
  in_2023 = known_race.finished.replace("2027", "2023")
  tab = open_tab("{in_2023}&year1=1999&year2=2024")
  expect first_year(tab) == ("2023", "The Almanac of 2023")
  expect tab.texts(css(".sign")) == ["Year of the Duck", "Year of the Boar"]
}

test "each new race has a seed of its own" {
  tab = open_tab("/")
  tab.click("Race as the Otter")
  first = tab.address()
  tab.back()
  tab.click("Race as the Otter")
  expect tab.address() != first
}
