import test_tabs { BrowserTab, css, open_blank_tab, open_tab, role }
import ./any_tab { is_in_sight }
import ./known_party { fox_with }
import ./known_race

with test_tabs

// A new tab at the Otter's race, with two birth years typed in.
fn tab_reading(one: Str, another: Str) -> BrowserTab {
  tab = open_tab(known_race.finished)
  tab.click("Read it for two friends")
  expect tab.is_focused("First person’s birth year")
  tab.type("First person’s birth year", one)
  tab.type("Second person’s birth year", another)
  tab
}

test "two years get a verdict that cites what their animals did" {
  tab = tab_reading("1997", "1987")
  expect tab.texts(css(".sign")) == ["Year of the Otter", "Year of the Elk"]
  expect tab.is_visible("A Proper Feud") and tab.count(css(".moons .full")) == 1
  expect tab.is_visible(
    "The Elk and the Otter each betrayed the other, and the Elk had the last word."
  )
  expect tab.texts(css(".grounds b")) == ["I.4", "II.4", "III.6"]
  expect tab.texts(css(".trait h3"))
    == ["The Elk of 1987 is vengeful", "The Otter of 1997 is cunning"]
  expect tab.count(css(".wheel button.lit")) == 2 and tab.count(css(".thread.lit")) == 1
}

test "each person is given their own animal's part, whichever is typed first" {
  // Ana is a Bear, and Bo is the Mouse that it tipped off.
  is_swapped = each(false, true)
  tab = if is_swapped { tab_reading("1989", "1993") } else { tab_reading("1993", "1989") }
  tab.type("First person’s name", if is_swapped { "Bo" } else { " Ana " })
  tab.type("Second person’s name", if is_swapped { "Ana" } else { "Bo" })
  expect tab.is_visible("Sweet, Then Sour")
  expect tab.has_text(css(".forecast"), "Ana gets a better offer, and Bo hears about it")
}

test "in a grudge, it's the one who was wronged who will never trust the other" {
  // Ana is a Frog, and Bo is the Boar that it left in the net.
  people =
    each("year1=1994&name1=Ana&year2=1989&name2=Bo", "year1=1989&name1=Bo&year2=1994&name2=Ana")
  tab = open_tab("{known_race.fox_finished}&{people}")
  expect tab.has_text(css(".forecast"), "Bo will never quite trust Ana.")
  expect tab.texts(css(".grounds p")) == ["The Frog betrayed the Boar, and never made up for it."]
  expect tab.texts(css(".grounds .verse"))
    == ["II.7 The Frog left the Boar in the net, and took the good current."]
  expect tab.count(css(".moons .full")) == 1
  expect tab.name_of(css(".moons")) == "Harmony: 1 of 5 moons"
  expect tab.count(css(".thread.lit")) == 1 and tab.count(css(".thread.lit.bitter")) == 1

  // The Frog left the Boar and the Duck stuck. The Boar paid the Fox back.
  expect tab.texts(css(".trait h3, .trait b"))
    == ["Ana is driven", "II.7", "VI.7", "Bo is vengeful", "I.4", "III.6"]
}

test "the example in README.md says what it's said to" {
  tab = open_tab("{known_race.fox_finished}#year1=1990&name1=Ana&year2=1989&name2=Bo")
  expect tab.texts(css(".sign")) == ["Year of the Fox", "Year of the Boar"]
  expect tab.count(css(".moons .full")) == 4 and tab.is_visible("Broken and Mended")
  expect tab.texts(css(".forecast")) == [
    "There will be one terrible quarrel. Then Bo will turn up with soup, Ana will open the door, "
      + "and it will be better than before.",
  ]

  cited = tab.texts(css(".grounds .verse"))
  expect cited.size == 4
  expect cited[0] == "I.4 The Fox looked the Boar in the eye, there in the mud, and swam on."
}

test "two guests whose names differ only by a capital each get their own trait" {
  tab = fox_with(["Ana 1990", "ana 1989"])
  tab.click("Ana and ana, 4 moons")
  expect tab.texts(css(".trait h3")) == ["ana is vengeful", "Ana is forgiving"]
}

test "a heading begins with a capital only if it begins with the almanac's own words" {
  (fox, boar, vengeful, forgiving) = each(
    ("iJustine", "de%20la%20Cruz", "de la Cruz", "iJustine"),
    ("", "", "The Boar of 1989", "The Fox of 1990"),
    ("%20", "the%20Boar%20of%201989", "the Boar of 1989", "The Fox of 1990"),
  )

  tab = open_tab("{known_race.fox_finished}#year1=1990&name1={fox}&year2=1989&name2={boar}")
  expect tab.texts(css(".trait h3")) == ["{vengeful} is vengeful", "{forgiving} is forgiving"]
}

test "a pair who never met are read through a third, who is lit on the wheel" {
  // The Bear tipped off the Mouse, whom the Otter rescued.
  tab = tab_reading("1997", "1993")
  expect tab.is_visible(
    "Nothing passed between the Bear and the Otter, but the Bear betrayed the Otter’s friend, the Mouse."
  )
  expect tab.texts(css(".grounds b")) == ["II.6", "III.4"]
  expect tab.texts(css(".wheel button.lit")) == ["2029", "2033", "2037"]
}

test "years twelve apart are two of a kind" {
  tab = tab_reading("1991", "2003")
  expect tab.texts(css(".sign")) == ["Year of the Duck", "Year of the Duck"]
  expect tab.is_visible("Two of a Kind") and tab.texts(css(".grounds b")) == ["VII.1"]
  expect tab.texts(css(".grounds p"))
    == ["Both years belong to the Duck, so these two swam the very same race."]

  // The Duck rode the Hedgehog and the Otter, and went on to rescue each of them.
  expect tab.texts(css(".trait h3, .trait b")) == ["Both are loyal", "I.6", "II.8", "III.10", "V.6"]
}

test "a year that's mistyped gets a hint, and takes the old verdict away" {
  tab = tab_reading("1997", "1987")
  expect tab.count(css(".verdict")) == 1
  tab.type("Second person’s birth year", each("87", "19870", "01987", "198x", "-1987", "1987.5"))
  expect tab.texts(css(".sign")) == ["Year of the Otter", "Four digits, like 1994"]
  expect tab.count(css(".verdict")) == 0
}

test "a link with five digits in a year gives no reading, and asks for four" {
  tab = open_tab("{known_race.fox_finished}{each("#", "&")}year1=01990&name1=&year2=1989&name2=")
  expect tab.texts(css(".sign")) == ["Four digits, like 1994", "Year of the Boar"]
  expect tab.count(css(".verdict")) == 0
}

test "what was typed is still there after a look at another year" {
  tab = tab_reading("1997", "1987")
  tab.click("Frog, 2031")
  expect tab.is_visible("The Year of the Frog")
  tab.click(role(:tab, "Read for two"))
  expect tab.is_visible("A Proper Feud")
}

fn expect_verdict_in_sight(tab: BrowserTab, height: Int) {
  for part in [".moons", ".verdict h2", ".forecast"] { expect is_in_sight(tab, css(part), height) }
}

test "a link to a reading opens with its moons, title and forecast in sight" {
  set_time_limit(120s)
  (width, height) = each((390, 800), (800, 390), (1200, 900))
  tab = open_blank_tab()
  tab.resize(width, height)
  long_name = "W".repeat(30)
  for people in [
    "&year1=1990&name1=Ana&year2=1993&name2=Bo",
    "#year1=1990&name1=Ana&year2=1989&name2=Bo%20%26%20Jo%20%232%20%3D%20100%25",
    "#year1=1990&name1={long_name}&year2=1989&name2={long_name}",
  ] {
    // The last is opened in a tab that already shows the race, and has been scrolled to its end.
    tab.visit("{known_race.fox_finished}{people}")
    expect_verdict_in_sight(tab, height)
    tab.focus("Copy a link to this reading")
  }
}

test "a link with no reading in it opens at the top" {
  tab = open_blank_tab()
  tab.resize(390, 800)
  tab.visit(known_race.fox_finished + each("", "#year1=1990"))
  expect tab.bounding_box(css(".masthead")).y == 0.0
}
