import test_tabs { BrowserTab, css, open_tab }
import ./known_party { fox_keeping, fox_with, seats_in_words, six }

with test_tabs

// Each name is whole, between the table and its total, and nothing runs off the side.
fn expect_whole_under_the_table(tab: BrowserTab, width: Int) {
  (picture, total) = (tab.bounding_box(css(".round-table")), tab.bounding_box(css(".total")))
  names = tab.bounding_boxes(css(".seats-in-words bdi"))
  expect names.size == tab.count(css(".seat"))
  for i, name in names {
    expect name.x >= 0.0 and name.x + name.width <= F64(width)
    expect name.y >= picture.y + picture.height and name.y + name.height <= total.y
    expect not names[..i].any(other => other.overlaps(name))
    for part in ["", " bdi"] {
      expect not tab.overflows_horizontally(css(".seats-in-words li:nth-child({i + 1})" + part))
    }
  }

  for part in ["html", ".paper"] { expect not tab.overflows_horizontally(css(part)) }
}

test "on a phone, guests with similar names can be told apart, in a link too" {
  set_time_limit(120s)
  mine = fox_with([
    "Alexandra Smith 1990",
    "Alexandra Stone 1989",
    "Christopher A 1994",
    "Christopher B 1993",
  ])

  mine.click("Copy a link to this party")
  link = "/?{(mine.copied() else "").cut('?').1 else panic("nothing was copied")}"
  for tab in [mine, open_tab(link, browser: "friend")] {
    tab.resize(390, 800)
    expect tab.texts(css(".total")) == ["14 moons in all"]
    expect seats_in_words(tab)
      == ["Alexandra Smith", "Alexandra Stone", "Christopher B", "Christopher A"]
    expect_whole_under_the_table(tab, 390)
  }
}

test "twelve of the longest names are whole on a phone" {
  set_time_limit(120s)
  names = "abcdefghijkl".bytes.map(letter => "{"W".repeat(29)}{Char(letter)}")
  tab = fox_keeping(names.map(name => "{name} 1990"))
  for width in [360, 390] {
    tab.resize(width, 800)
    expect seats_in_words(tab) == names
    expect_whole_under_the_table(tab, width)
  }
}

test "the seats in words follow a removal and its undoing, and two guests have none" {
  tab = fox_with(six)
  expect seats_in_words(tab) == ["Ana", "Cy", "Di", "Bo", "Ed", "Flo"]
  tab.click("Remove Di")
  expect seats_in_words(tab) == ["Ana", "Cy", "Ed", "Bo", "Flo"]
  tab.click("Undo")
  expect seats_in_words(tab) == ["Ana", "Cy", "Di", "Bo", "Ed", "Flo"]
  for name in ["Ana", "Bo", "Cy", "Di"] { tab.click("Remove {name}") }
  expect tab.count(css(".round-table, .seats-in-words")) == 0
}
