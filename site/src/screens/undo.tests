import test_tabs { BrowserTab, css, open_tab, role, wait }
import ./any_tab { is_in_sight }
import ./known_party {
  add, correct, fox_keeping, fox_with, listed, offered, open_party, save_unheard, seats, six,
  sketched, tab_with, twelve,
}
import ./known_race

with test_tabs

const link_to_zed = "{known_race.fox_finished}#guest=Zed-2000"

test "Undo brings a guest back to their place, trait and seat, however late, and that's saved" {
  tab = fox_with(six)
  expect offered(tab) is none
  tab.click("Remove Di")
  expect offered(tab) == "Di" and sketched(tab)[3] == "Ed Mouse Loyal"
  expect tab.texts(css(".total")) == ["19 moons in all"]

  wait(1m)
  tab.click("Undo")
  expect listed(tab) == six and sketched(tab)[3..5] == ["Di Otter Loyal", "Ed Mouse Brave"]
  expect seats(tab) == "Ana 4 Cy 3 Di 3 Bo 4 Ed 4 Flo 5"
  expect tab.texts(css(".total")) == ["23 moons in all"] and offered(tab) is none

  tab.reload()
  tab.click(role(:tab, "The party"))
  expect listed(tab) == six
}

test "removals are undone latest first, even from no guests at all" {
  tab = tab_with(six)
  tab.click("Remove Bo")
  tab.click("Remove Ed")
  expect offered(tab) == "Ed"
  tab.click("Undo")
  expect listed(tab) == six[..1] + six[2..] and offered(tab) == "Bo"
  tab.click("Undo")
  expect listed(tab) == six and offered(tab) is none

  names = ["Ana", "Bo", "Cy", "Di", "Ed", "Flo"]
  for name in names.reversed() { tab.click("Remove {name}") }
  for count, name in names {
    expect listed(tab) == six[..count] and offered(tab) == name
    tab.click("Undo")
  }

  expect listed(tab) == six and offered(tab) is none
}

test "Undo keeps a guest who was added since, and a correction" {
  tab = fox_with(six)
  tab.click("Remove Di")
  add(tab, ["Gus 1991"])
  correct(tab, "Ed", "name", "Eddie")
  correct(tab, "Eddie", "birth year", "1987")
  tab.click("Undo")
  expect listed(tab) == six[..4] + ["Eddie 1987", "Flo 1986", "Gus 1991"]
  expect tab.texts(css(".sign"))[4] == "1987 · Year of the Badger"
  expect tab.texts(css(".seat bdi")).join(" ") == "Ana Bo Flo Eddie Di Gus Cy"
  expect tab.texts(css(".total")) == ["26 moons in all"]
}

test "the offer outlasts a race, but not a reload" {
  tab = tab_with(six)
  tab.click("Remove Ana")
  tab.click("Race as the Otter")
  for _ in 0..6 {
    tab.click(tab.texts(css(".offer b"))[0])
    tab.click("Skip ahead")
  }

  tab.click("Open the almanac")
  tab.click(role(:tab, "The party"))
  expect offered(tab) == "Ana"
  tab.click("Undo")
  expect listed(tab) == six and tab.texts(css(".seat bdi"))[0] == "Ana"

  tab.click("Remove Ana")
  tab.reload()
  tab.click(role(:tab, "The party"))
  expect listed(tab) == six[1..] and offered(tab) is none
}

test "opening a link to another race ends the offer, as a reload does" {
  tab = fox_with(six)
  tab.click("Remove Cy")
  open_party(tab, known_race.finished)
  expect listed(tab) == six[..2] + six[3..] and offered(tab) is none
}

test "the offer outlasts other chapters, and the way back to the first screen" {
  tab = fox_with(six)
  tab.click("Remove Cy")
  for chapter in ["The years", "Read for two", "The race", "The party"] {
    tab.click(role(:tab, chapter))
  }

  expect offered(tab) == "Cy"
  tab.click(each("Run a new race", "The Race That Named Years"))
  expect offered(tab) == "Cy"
  tab.back()
  tab.click(role(:tab, "The party"))
  expect offered(tab) == "Cy"
}

test "the offer is hidden by a link's party, and ends if that party is kept" {
  tab = fox_with(six)
  tab.click("Remove Cy")
  tab.visit(link_to_zed)
  expect offered(tab) is none
  tab.click("Keep this party")
  tab.click("Cancel")
  tab.click("Show my party")
  expect offered(tab) == "Cy"

  tab.visit(link_to_zed)
  tab.click("Keep this party")
  tab.click("Replace my party")
  expect listed(tab) == ["Zed 2000"] and offered(tab) is none
}

test "keeping a party ends every offer even if it asks nothing, and later removals are offered" {
  tab = fox_with(six[..2])
  tab.click("Remove Ana")
  tab.click("Remove Bo")
  tab.visit(link_to_zed)
  tab.click("Keep this party")
  expect listed(tab) == ["Zed 2000"] and offered(tab) is none
  tab.click("Remove Zed")
  tab.click("Undo")
  expect listed(tab) == ["Zed 2000"] and offered(tab) is none
}

fn keep_zed_in_another_tab() {
  another = open_tab(link_to_zed)
  another.click("Keep this party")
  another.click("Replace my party")
  another.close()
}

test "the offer ends each time that another tab replaces the party" {
  tab = fox_with(six)
  tab.click("Remove Cy")
  tab.click(role(:tab, "The years"))
  keep_zed_in_another_tab()
  tab.click(role(:tab, "The party"))
  expect listed(tab) == ["Zed 2000"] and offered(tab) is none

  add(tab, ["Ana 1990"])
  tab.click("Remove Ana")
  expect offered(tab) == "Ana"
  keep_zed_in_another_tab()
  expect offered(tab) is none
}

test "the count of replacements goes on from what's saved, and only a new count ends the offer" {
  tab = fox_with(six)
  tab.store(:local, "party-replacements", "7")
  tab.reload()
  tab.click(role(:tab, "The party"))
  tab.click("Remove Cy")
  tab.store(:local, "party-replacements", "7")
  tab.hide()
  tab.show()
  expect offered(tab) == "Cy"

  keep_zed_in_another_tab()
  expect offered(tab) is none and tab.stored(:local, "party-replacements") == "8"
}

test "each tab undoes its own removals, and keeps the other's changes" {
  (one, another) = (tab_with(six), open_tab("/"))
  one.click("Remove Flo")
  expect offered(another) is none
  another.click("Remove Ana")
  correct(another, "Bo", "birth year", "2001")
  expect offered(one) == "Flo" and offered(another) == "Ana"
  one.click("Undo")
  expect listed(another) == ["Bo 2001"] + six[2..]
  another.click("Undo")
  expect listed(one) == ["Ana 1990", "Bo 2001"] + six[2..]
}

test "a removal and its undoing each go by the party as it's saved at that moment" {
  tab = tab_with(six[..3])
  save_unheard(tab, ["Bo 2001", "Cy 1994"])
  tab.click("Remove Bo")
  save_unheard(tab, ["Cy 1995", "Di 1993"])
  tab.click("Undo")
  expect listed(tab) == ["Bo 2001", "Cy 1995", "Di 1993"]
}

test "there's nothing to undo if another tab removed the guest first" {
  tab = tab_with(six[..2])
  save_unheard(tab, ["Ana 1990"])
  tab.click("Remove Bo")
  expect listed(tab) == ["Ana 1990"] and offered(tab) is none
}

test "Undo is refused while another guest has the name, and the offer stands" {
  tab = tab_with(six[..3])
  tab.click("Remove Bo")
  if each(false, true) {
    add(tab, ["Bo 2001"])
  } else {
    save_unheard(tab, ["Ana 1990", "Cy 1994", "Bo 2001"])
  }

  tab.click("Undo")
  expect tab.texts(role(:alert))
    == ["Another guest has that name now. Correct their name first, or skip this one."]
  expect listed(tab) == ["Ana 1990", "Cy 1994", "Bo 2001"] and offered(tab) == "Bo"
  correct(tab, "Bo", "name", "Bob")
  expect tab.count(role(:alert)) == 0
  tab.click("Undo")
  expect listed(tab) == six[..3] + ["Bob 2001"]
}

test "Undo is refused while the table is full, and the offer stands" {
  (tab, another) = (tab_with(twelve), open_tab("/"))
  tab.click("Remove Ana")
  add(another, ["Max 2000"])
  tab.click("Undo")
  expect tab.texts(role(:alert))
    == ["The table seats twelve at most. Remove another guest, press “Skip”, and undo again."]
  expect listed(tab) == twelve[1..] + ["Max 2000"] and offered(tab) == "Ana"
  another.click("Remove Max")
  tab.click("Undo")
  expect listed(tab) == twelve and tab.count(role(:alert)) == 0
}

test "Skip stays while the party changes, and goes on leaving the list" {
  tab = fox_with(six[..3])
  tab.click("Remove Bo")
  add(tab, ["Bo 2001"])
  tab.click("Undo")
  add(tab, ["Di 1993"])
  expect tab.is_visible("Skip") and tab.count(role(:alert)) == 0
  tab.click(role(:tab, "The years"))
  tab.click(role(:tab, "The party"))
  expect offered(tab) == "Bo" and not tab.is_visible("Skip")
}

test "a removal that can't be undone can be skipped, to reach the one before" {
  tab = tab_with(six)
  tab.click("Remove Bo")
  tab.click("Remove Di")
  add(tab, ["Di 1993"])
  expect not tab.is_visible("Skip")
  tab.click("Undo")
  tab.click("Skip")
  expect offered(tab) == "Bo" and tab.count(role(:alert)) == 0
  tab.click("Undo")
  expect listed(tab) == six[..3] + six[4..] + ["Di 1993"] and offered(tab) is none
}

test "room is made at a full table by removing a guest and skipping them" {
  tab = tab_with(twelve)
  tab.click("Remove Bo")
  tab.click("Remove Ana")
  add(tab, ["Max 2000", "Ned 2001"])
  tab.click("Undo")
  tab.click("Remove Max")
  expect offered(tab) == "Max" and tab.count(role(:alert)) == 0
  tab.click("Skip")
  tab.click("Undo")
  expect listed(tab) == twelve[..1] + twelve[2..] + ["Ned 2001"]
  expect offered(tab) == "Bo" and not tab.is_visible("Skip")
}

fn expect_offer_in_sight(tab: BrowserTab, height: Int) {
  for part in [css(".undo-offer"), css(".undo-offer bdi"), "Undo"] {
    box = tab.bounding_box(part)
    expect box.x >= 0.0 and box.x + box.width <= 390.0
    expect is_in_sight(tab, part, height)
  }

  for part in ["html", ".undo-offer"] { expect not tab.overflows_horizontally(css(part)) }
}

test "on a phone, the offer for a name of thirty letters is in sight, and all of them come back" {
  set_time_limit(120s)
  name = "W".repeat(30)
  tab = fox_keeping(six)
  if each(false, true) { tab.click("Run a new race") }
  tab.resize(390, 800)
  correct(tab, "Bo", "name", name)
  tab.click("Remove {name}")
  expect offered(tab) == name
  expect_offer_in_sight(tab, 800)
  tab.click("Undo")
  expect listed(tab) == ["Ana 1990", "{name} 1989"] + six[2..]
}

test "the offer is brought into sight from the far end of a long list" {
  set_time_limit(120s)
  tab = fox_keeping(twelve.map(guest => guest.pad_start(35, 'W')))
  if each(false, true) { tab.click("Run a new race") }
  tab.resize(390, 400)
  for _ in 0..2 {
    tab.press_in(css(".guests li:last-child button:last-child"), "enter")
    expect_offer_in_sight(tab, 400)
  }
}

test "a reason is in sight even if the offer was at the foot of the window" {
  set_time_limit(120s)
  tab = fox_keeping(six)
  tab.click("Remove Bo")
  add(tab, ["Bo 2001"])
  tab.click("Run a new race")
  line = tab.bounding_box(css(".undo-offer"))
  height = (line.y + line.height).to_int_clamped(0, 2000) + 1
  tab.resize(1280, height)
  tab.click("Undo")
  expect is_in_sight(tab, role(:alert), height)
}

test "a double click on the last Undo doesn't remove the guest who moves under the pointer" {
  set_time_limit(120s)
  guests = six.map(guest => guest.pad_start(35, 'W'))
  tab = fox_keeping(guests)
  tab.resize(390, 800)
  tab.click(css(".guests li:last-child button:last-child"))
  wait(1s)
  button = tab.bounding_box("Undo")
  tab.point_at("Undo", button.width - 12.0, button.height / 2.0)
  tab.double_click("Undo")
  expect tab.bounding_box(css(".guests li:first-child button:last-child")).overlaps(button)
  expect listed(tab) == guests
}

test "Skip fits a phone beside a long name, and a double click skips only one guest" {
  set_time_limit(120s)
  name = "W".repeat(30)
  tab = fox_keeping(six[..2] + ["{name} 1994"])
  tab.resize(390, 800)
  tab.click("Remove Ana")
  tab.click("Remove {name}")
  add(tab, ["{name} 2001"])
  tab.click("Undo")
  expect_offer_in_sight(tab, 800)
  tab.double_click("Skip")
  expect offered(tab) == "Ana"
}
