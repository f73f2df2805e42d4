import test_tabs { BrowserTab, css, open_tab, role }
import ./known_party { add, correct, listed, save_unheard, six, tab_with, twelve }
import ./known_race

with test_tabs

fn new_guest(tab: BrowserTab) -> Text {
  "{tab.value("New guest’s name")} {tab.value("New guest’s birth year")}"
}

test "guests are listed in the order added, and outlast a reload" {
  tab = tab_with(six)
  expect listed(tab) == six
  expect new_guest(tab) == " " and tab.is_focused("New guest’s name")
  tab.click("Remove Cy")
  tab.reload()
  expect listed(tab) == ["Ana 1990", "Bo 1989", "Di 1993", "Ed 1988", "Flo 1986"]
}

test "a refusal says why, and keeps what was typed" {
  tab = tab_with(six)
  for (guest, reason) in [
    (" Ana  2001", "Another guest already has that name."),
    (" 2001", "A guest needs a name."),
    ("Gus 91", "A birth year has four digits, like 1994."),
    ("{"G".repeat(31)} 1991", "A name can have thirty characters at most."),
  ] {
    add(tab, [guest])
    expect tab.texts(role(:alert)) == [reason]
    expect new_guest(tab) == guest and listed(tab) == six
  }

  add(tab, ["Gus 1991"])
  expect tab.count(role(:alert)) == 0 and listed(tab) == six + ["Gus 1991"]
}

test "of several mistakes, a full table is named first, then the name, then the year" {
  tab = tab_with(["Ana 1990"])
  for (name, reason) in [
    ("", "A guest needs a name."),
    ("G".repeat(31), "A name can have thirty characters at most."),
    ("Ana", "A birth year has four digits, like 1994."),
  ] {
    add(tab, ["{name} 199"])
    expect tab.texts(role(:alert)) == [reason]
  }

  add(tab, twelve[1..] + [" 199"])
  expect tab.texts(role(:alert)) == ["The table seats twelve at most. Remove a guest to make room."]
}

test "a correction says that its guest has gone, before it says that the year is mistyped" {
  (one, another) = (tab_with(["Ana 1990"]), open_tab("/"))
  one.click("Correct Ana")
  one.type("Corrected birth year", "199")
  another.click("Remove Ana")
  one.click("Save")
  expect one.texts(role(:alert)) == ["This guest has been changed or removed in another tab."]
}

test "the reason for not adding shows just while the party is as it was, but a correction's stays" {
  (one, another) = (tab_with(["Ana 1990", " 1989"]), open_tab("/"))
  correct(one, "Ana", "birth year", "199")
  (no_name, bad_year) = ("A guest needs a name.", "A birth year has four digits, like 1994.")
  expect one.texts(role(:alert)) == [no_name, bad_year]
  add(another, ["Bo 1989"])
  expect one.texts(role(:alert)) == [bad_year]
  another.click("Remove Bo")
  expect one.texts(role(:alert)) == [no_name, bad_year]
}

test "a year of more or fewer than four digits is refused, in adding and in correcting" {
  year = each("199", "01990", "0000001991")
  tab = tab_with(["Ana 1990", "Bo {year}"])
  correct(tab, "Ana", "birth year", year)
  expect listed(tab) == ["Ana 1990"]
  expect tab.texts(role(:alert)) == List.filled(2, Text("A birth year has four digits, like 1994."))
}

test "the first and last years are taken, and so is one with spaces around it" {
  tab = tab_with(["Ana 1000", "Bo 9999", "Cy 1994"])
  correct(tab, "Cy", "birth year", " 1990 ")
  expect listed(tab) == ["Ana 1000", "Bo 9999", "Cy 1990"]
}

test "a thirteenth guest is refused until room is made" {
  tab = tab_with(twelve + ["Max 2000"])
  expect tab.texts(role(:alert)) == ["The table seats twelve at most. Remove a guest to make room."]
  expect listed(tab) == twelve
  tab.click("Remove Ana")
  expect tab.count(role(:alert)) == 0
  tab.click("Add guest")
  expect listed(tab) == twelve[1..] + ["Max 2000"]
}

test "a corrected guest keeps their place, and can't take another's name" {
  tab = tab_with(six)
  correct(tab, "Bo", "name", "Cy")
  expect tab.texts(role(:alert)) == ["Another guest already has that name."]
  expect tab.value("Corrected name") == "Cy" and tab.value("Corrected birth year") == "1989"
  tab.click("Cancel")
  expect listed(tab) == six

  correct(tab, "Bo", "birth year", "2001")
  expect listed(tab) == ["Ana 1990", "Bo 2001"] + six[2..] and tab.count(role(:dialog)) == 0
}

test "two tabs that each add a guest both keep them" {
  (one, another) = (tab_with(six), open_tab("/"))
  add(one, ["Gus 1991"])
  add(another, ["Hal 1992"])
  for tab in [one, another] {
    tab.reload()
    expect listed(tab) == six + ["Gus 1991", "Hal 1992"]
  }
}

test "a change keeps what another tab saved, even before this one has heard of it" {
  tab = tab_with(["Ana 1990"])
  save_unheard(tab, ["Bo 1989"])
  add(tab, ["Cy 1994"])
  expect listed(tab) == ["Bo 1989", "Cy 1994"]
}

test "of two tabs that change one guest at the same time, the second is refused" {
  (one, another) = (tab_with(six[..3]), open_tab("/"))
  one.click("Correct Bo")
  one.type("Corrected name", "Bob")
  another.click("Remove Ana")
  correct(another, "Bo", "birth year", "2001")
  one.click("Save")
  expect one.texts(role(:alert)) == ["This guest has been changed or removed in another tab."]
  expect one.value("Corrected name") == "Bob" and listed(another) == ["Bo 2001", "Cy 1994"]
  one.click("Cancel")

  one.click("Correct Cy")
  one.type("Corrected birth year", "1995")
  another.click("Remove Cy")
  one.click("Save")
  expect one.texts(role(:alert)) == ["This guest has been changed or removed in another tab."]
  expect one.value("Corrected birth year") == "1995" and listed(another) == ["Bo 2001"]
}

type Meanwhile = renamed_and_added | removed_and_added | kept_from_a_link | corrected

test "a correction is refused if the guest with that name now has another year" {
  (one, another) = (tab_with(["Ana 1990"]), open_tab("/"))
  one.click("Correct Ana")
  one.type("Corrected birth year", "1991")
  meanwhile = Meanwhile.all[each(0..Meanwhile.all.size)]
  match meanwhile {
    :renamed_and_added => {
      correct(another, "Ana", "name", "Ana B")
      add(another, ["Ana 1961"])
    }
    :removed_and_added => {
      another.click("Remove Ana")
      add(another, ["Ana 1961"])
    }
    :kept_from_a_link => {
      another.visit("{known_race.fox_finished}#guest=Ana-1961")
      another.click("Keep this party")
      another.click("Replace my party")
    }
    :corrected => correct(another, "Ana", "birth year", "1961")
  }

  one.click("Save")
  party: List<Text> = if meanwhile == :renamed_and_added {
    ["Ana B 1990", "Ana 1961"]
  } else {
    ["Ana 1961"]
  }

  expect listed(one) == party and listed(another) == party
  expect one.texts(role(:alert)) == ["This guest has been changed or removed in another tab."]
  expect one.value("Corrected birth year") == "1991"
}

test "a correction goes by the party as it's saved, even before this tab has heard of it" {
  tab = tab_with(["Ana 1990"])
  save_unheard(tab, ["Ana 1961"])
  correct(tab, "Ana", "birth year", "1991")
  expect tab.count(role(:alert)) == 1 and listed(tab) == ["Ana 1961"]
}

test "a correction is taken if another tab has only changed other guests" {
  (one, another) = (tab_with(six[..2]), open_tab("/"))
  one.click("Correct Bo")
  one.type("Corrected birth year", "2001")
  another.click("Remove Ana")
  add(another, ["Cy 1994"])
  one.click("Save")
  expect listed(another) == ["Bo 2001", "Cy 1994"] and one.count(role(:dialog)) == 0
}

test "a saved party that breaks the rules isn't shown, and a race can still be run" {
  tab = open_tab("/")
  ana = `{"name": "Ana", "year": 1990}`
  other = each(ana, `{"name": "", "year": 1990}`, `{"name": "Bo", "year": 89}`)
  tab.store(:local, "party", `{"guests": [` + "{ana}, {other}" + `]}`)
  tab.reload()
  expect listed(tab) == []
  tab.click("Race as the Otter")
  expect tab.count(css(".stage")) == 1
}

test "a name that another tab has only just taken is refused, with the reason" {
  tab = tab_with(["Ana 1990"])
  save_unheard(tab, ["Bo 1989"])
  add(tab, ["Bo 1994"])
  expect tab.texts(role(:alert)) == ["Another guest already has that name."]
  expect listed(tab) == ["Bo 1989"]
}
