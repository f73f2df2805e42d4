import test_tabs { css, open_blank_tab, open_tab }
import ./screens/known_race

with test_tabs

test "choosing an animal shows what it can do" {
  tab = open_tab("/")
  tab.click("Tortoise")
  expect tab.texts(css(".facts dd")) == ["3 stone", "7 stone", "the Whirlpool", "the Rapids"]
  expect tab.is_visible("Race as the Tortoise")
}

test "a race starts with the chosen animal, and Back leaves it" {
  tab = open_tab("/")
  tab.click("Fox")
  tab.click("Race as the Fox")
  expect tab.attribute(css(".hero"), "data-animal") == "fox"
  tab.click("Swim straight on")
  tab.back()
  expect tab.count(css(".line-up")) == 1
}

test "a double click that starts a race doesn't also make the first move" {
  tab = open_tab("/")
  tab.resize(1280, 800)

  // Asking for layout moves the test to Chromium, where the second click lands on what's there.
  expect tab.bounding_box("Race as the Otter").width > 0.0
  tab.double_click("Race as the Otter")
  expect tab.is_visible("Swim straight on") and tab.address().split('-').list().size == 3
}

test "any animal can be raced to the almanac by pressing what's offered" {
  name = each("Mouse", "Hare", "Tortoise", "Bear")
  tab = open_tab("/")
  tab.click(name)
  tab.click("Race as the {name}")
  for stretch in 0..6 {
    offered = tab.texts(css(".offer b"))
    tab.click(offered[stretch * 3 % offered.size])
    tab.click("Skip ahead")
  }

  tab.click("Open the almanac")
  expect tab.is_visible("The Year of the {name}")
}

test "pressing things at random breaks nothing" {
  set_time_limit(120s)
  tab = open_tab(each("/", known_race.last_stretch, known_race.finished))
  tab.run_random_steps(80)
  expect tab.count(css("main")) == 1
}

test "every screen fits a phone" {
  set_time_limit(120s)
  tab = open_blank_tab()
  tab.resize(360, 740)
  long_name = "W".repeat(30)
  reading = "{known_race.finished}&year1=1997&name1={long_name}&year2=1987"
  for path in ["/", known_race.last_stretch, known_race.finished, reading] {
    tab.visit(path)
    expect not tab.overflows_horizontally(css("html"))
  }
}
