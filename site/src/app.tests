import test_tabs { css, open_tab }

with test_tabs

test "choosing an animal shows what it can do" {
  tab = open_tab("/")
  tab.click("Tortoise")
  expect tab.texts(css(".facts dd")) == ["3 stone", "7 stone", "the Whirlpool", "the Rapids"]
  expect tab.is_visible("Race as the Tortoise")
}

test "a race starts with the chosen animal, and Back leaves it" {
  tab = open_tab("/")
  tab.click("Fox")
  tab.click("Race as the Fox")
  expect tab.attribute(css(".hero"), "data-animal") == "fox"
  tab.click("Swim straight on")
  tab.back()
  expect tab.count(css(".line-up")) == 1
}

test "a double click that starts a race doesn't also make the first move" {
  tab = open_tab("/")
  tab.resize(1280, 800)

  // Asking for layout moves the test to Chromium, where the second click lands on what's there.
  expect tab.bounding_box("Race as the Otter").width > 0.0
  tab.double_click("Race as the Otter")
  expect tab.is_visible("Swim straight on") and tab.address().split('-').list().size == 3
}
