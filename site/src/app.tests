import test_tabs { css, open_tab }

with test_tabs

test "choosing an animal shows what it can do" {
  tab = open_tab("/")
  tab.click("Tortoise")
  expect tab.texts(css(".facts dd")) == ["3 stone", "7 stone", "the Whirlpool", "the Rapids"]
  expect tab.is_visible("Race as the Tortoise")
}
