import random
import test_tabs { BrowserTab, css, open_tab }
import ./any_tab { copy_link }
import ./known_party { add, correct, fox_keeping, fox_with, seats_in_words, six }

with test_tabs

// Each name is whole, between the table and its total, and nothing runs off the side.
fn expect_whole_under_the_table(tab: BrowserTab, width: Int) {
  (picture, total) = (tab.bounding_box(css(".round-table")), tab.bounding_box(css(".total")))
  names = tab.bounding_boxes(css(".seats-in-words bdi"))
  expect names.size == tab.count(css(".seat"))
  for i, name in names {
    expect name.x >= 0.0 and name.x + name.width <= F64(width)
    expect name.y >= picture.y + picture.height and name.y + name.height <= total.y
    expect not names[..i].any(other => other.overlaps(name))
    for part in ["", " bdi"] {
      expect not tab.overflows_horizontally(css(".seats-in-words li:nth-child({i + 1})" + part))
    }
  }

  for part in ["html", ".paper"] { expect not tab.overflows_horizontally(css(part)) }
}

test "on a phone, guests with similar names can be told apart, in a link too" {
  set_time_limit(120s)
  mine = fox_with([
    "Alexandra Smith 1990",
    "Alexandra Stone 1989",
    "Christopher A 1994",
    "Christopher B 1993",
  ])

  link = copy_link(mine, "Copy a link to this party")
  for tab in [mine, open_tab(link, browser: "friend")] {
    tab.resize(390, 800)
    expect tab.texts(css(".total")) == ["14 moons in all"]
    expect seats_in_words(tab)
      == ["Alexandra Smith", "Alexandra Stone", "Christopher B", "Christopher A"]
    expect_whole_under_the_table(tab, 390)
  }
}

test "twelve of the longest names are whole on a phone" {
  set_time_limit(120s)
  names = "abcdefghijkl".bytes.map(letter => "{"W".repeat(29)}{Char(letter)}")
  tab = fox_keeping(names.map(name => "{name} 1990"))
  for width in [360, 390] {
    tab.resize(width, 800)
    expect seats_in_words(tab) == names
    expect_whole_under_the_table(tab, width)
  }
}

test "the seats in words follow a removal and its undoing, and two guests have none" {
  tab = fox_with(six)
  expect seats_in_words(tab) == ["Ana", "Cy", "Di", "Bo", "Ed", "Flo"]
  tab.click("Remove Di")
  expect seats_in_words(tab) == ["Ana", "Cy", "Ed", "Bo", "Flo"]
  tab.click("Undo")
  expect seats_in_words(tab) == ["Ana", "Cy", "Di", "Bo", "Ed", "Flo"]
  for name in ["Ana", "Bo", "Cy", "Di"] { tab.click("Remove {name}") }
  expect tab.count(css(".round-table, .seats-in-words")) == 0
}

// These share long beginnings, and have what a list in words could mangle.
const awkward_names: List<Text> = [
  "Alexandra Smith", "Alexandra Stone", "alexandra stone", "Bo, Cy and Di", "1. Ana", "<b>&amp;",
  "שרה 2", "Zoë 龍🐉", "龍".repeat(30), "W".repeat(30), "W".repeat(29), "Al", "Flo",
]

test "after any change, the words name every guest once, whole, in the table's order" {
  set_time_limit(120s)
  var rng = random.new(each(0..3))
  (tab, another) = (fox_with([]), open_tab("/"))
  tab.resize(360, 800)
  var guests = List<Text>()
  for _ in 0..14 {
    editor = if rng.chance(0.5) { tab } else { another }
    name = rng.choice(awkward_names.filter(it => not guests.has(it))) else panic("13 names")
    if guests.size < 3 or (guests.size < 12 and rng.chance(0.6)) {
      add(editor, ["{name} {rng.between(1980, 2000)}"])
      guests.push(name)
    } else {
      leaving = guests.remove(rng.below(guests.size))
      if rng.chance(0.5) {
        correct(editor, leaving, "name", name)
        guests.push(name)
      } else {
        editor.press_in("Remove {leaving}", "enter")
      }
    }

    if guests.size < 3 {
      expect tab.count(css(".seats-in-words")) == 0
    } else {
      expect seats_in_words(tab).sorted() == guests.sorted()
      expect seats_in_words(tab) == tab.texts(css(".seat bdi"))
      expect_whole_under_the_table(tab, 360)
    }
  }
}

test "two names that differ only in the spaces between their words don't look the same" {
  tab = fox_with(["Bo Jo 1990", "Bo   Jo 1990", "Cy 1990"])
  [single, triple, _] = tab.bounding_boxes(css(".seats-in-words bdi")) else panic("three seats")
  expect triple.width > single.width + 4.0
}
