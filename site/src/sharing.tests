import test_tabs { BrowserTab, css, open_tab, role, wait }
import ./screens/any_tab { chapter_shown, copy_link, is_in_sight, lit_animals }
import ./screens/known_race

with test_tabs

test "a friend who opens a link to a reading sees the same reading" {
  tab = open_tab(known_race.finished)
  tab.click("Read it for two friends")
  tab.type("First person’s birth year", "1997")
  tab.type("First person’s name", "Zoë & co #1 + 5%")
  tab.type("Second person’s birth year", "1987")

  friend = open_tab(copy_link(tab, "Copy a link to this reading"), browser: "friend")
  expect friend.is_visible("A Proper Feud")
  expect friend.has_text(
    css(".forecast"),
    "Whatever Zoë & co #1 + 5% does, the Elk of 1987 will do back",
  )
}

const fox = known_race.fox_finished

const fields = [
  "First person’s birth year",
  "First person’s name",
  "Second person’s birth year",
  "Second person’s name",
]

fn people(tab: BrowserTab) -> List<Text> { fields.map(field => tab.value(field)) }

fn type_people(tab: BrowserTab, typed: [Str]) {
  tab.click(role(:tab, "Read for two"))
  for i, field in fields { tab.type(field, typed[i]) }
}

const ana_and_bo = ["1990", "Ana", "1989", "Bo & Jo #2 = 100%"]

fn link_for_ana_and_bo() -> Text {
  tab = open_tab(fox, browser: "sender")
  type_people(tab, ana_and_bo)
  copy_link(tab, "Copy a link to this reading")
}

fn expect_ana_and_bo(tab: BrowserTab) {
  expect people(tab) == ["1990", "Ana", "1989", "Bo & Jo #2 = 100%"]
  expect tab.is_visible("Broken and Mended") and tab.count(css(".moons .full")) == 4
}

test "a link to a reading has only the race before its #" {
  link = link_for_ana_and_bo()
  expect link.cut('#').0 == fox
  expect_ana_and_bo(open_tab(link))
}

test "any name comes back exactly, and is never before the #" {
  tab = open_tab("{fox}&year1=1997&name1=Cy&year2=1987&name2=Di")
  for name in [
    "", " a  b ", "a+b", "%26%2525", "&name2=Eve", "#?/;\\", ":~:text=a", "<\"'`>", "Zoë 龍🐉",
    "..",
  ] {
    type_people(tab, ["1990", name, "1989", name])
    link = copy_link(tab, "Copy a link to this reading")
    expect link.cut('#').0 == fox
    friend = open_tab(link, browser: "friend")
    expect people(friend) == ["1990", name, "1989", name]
    friend.close()
  }
}

test "a link shows its own people in a tab that already shows the race" {
  link = link_for_ana_and_bo()
  tab = open_tab(each(fox, "{fox}#year1=1997&name1=Cy&year2=1987&name2=Di", link))
  type_people(tab, ["2001", "Ed", "2002", "Flo"])
  if each(false, true) { tab.click(css(".grounds li:first-child button")) }
  tab.visit(link)
  expect_ana_and_bo(tab)
  expect tab.count(css(".replay")) == 0
}

test "a link shows its reading in a tab where the race has only just ended" {
  tab = open_tab(known_race.fox_last_stretch)
  tab.click(css(".swimmer[data-animal=boar]"))
  tab.click("Ride the Boar")
  tab.visit(link_for_ana_and_bo())
  expect_ana_and_bo(tab)
}

test "an old link still opens, unless there are people after its #" {
  old_link = "{fox}&year1=1990&name1=Ana&year2=1993&name2=Bo"
  tab = open_tab(old_link + each("", "#", "#elsewhere"))
  expect people(tab) == ["1990", "Ana", "1993", "Bo"]
  expect tab.is_visible("A Clean Slate") and tab.count(css(".moons .full")) == 3

  // Neither of these two takes a name from the query.
  tab.visit("{old_link}#year1=1997&name1=&year2=1987")
  expect people(tab) == ["1997", "", "1987", ""]
  tab.back()
  expect people(tab) == ["1990", "Ana", "1993", "Bo"]
}

test "a link with only the first person opens at Read for two, with no verdict" {
  tab = open_tab("{fox}#year1=1990&name1=Ana")
  expect chapter_shown(tab) == "Read for two" and tab.count(css(".verdict")) == 0
  expect lit_animals(tab) == ["Fox"]
}

test "a link with only the second person opens at The years, and still fills them in" {
  tab = open_tab("{fox}#year2=1989&name2=Bo")
  expect chapter_shown(tab) == "The years"
  tab.click(role(:tab, "Read for two"))
  expect people(tab) == ["", "", "1989", "Bo"] and lit_animals(tab) == ["Boar"]
}

test "a link with a party and two people opens at the party, and has the reading too" {
  tab = open_tab("{fox}#guest=Cy-1994&year1=1990&name1=Ana&year2=1989&name2=Bo")
  expect chapter_shown(tab) == "The party" and tab.texts(css(".sketch header h3")) == ["Cy"]
  tab.click(role(:tab, "Read for two"))
  expect people(tab) == ["1990", "Ana", "1989", "Bo"] and tab.is_visible("Broken and Mended")
}

test "a reading's link spells a space as %20, and a party's as +" {
  tab = open_tab("{fox}#guest=Jo%20%26%20Zo%C3%AB%2B-1990&guest=Bo-1989")
  expect copy_link(tab, "Copy a link to this party")
    == "{fox}#guest=Jo+%26+Zo%C3%AB%2B-1990&guest=Bo-1989"
  tab.click(css(".pairs button"))
  expect copy_link(tab, "Copy a link to this reading")
    == "{fox}#year1=1990&name1=Jo%20%26%20Zo%C3%AB%2B&year2=1989&name2=Bo"
}

test "a link to the almanac gives away nobody's name or year" {
  tab = open_tab("{known_race.finished}{each("&", "#")}year1=1997&name1=Ana&year2=1987")
  expect tab.value("First person’s name") == "Ana"
  link = copy_link(tab, "Copy link")
  expect (tab.copied() else "").ends_with(known_race.finished)
  expect open_tab(link, browser: "friend").is_visible("The Year of the Otter")
}

test "a link that's damaged, or would overload a back, says so and offers a new race" {
  tab = open_tab("/?race={each("", "2027-otter-7-ride.e", "2027-bear-7-ride.mouse")}")
  expect tab.count(css(".bad-link")) == 1
  tab.click("Race as the Otter")
  expect tab.count(css(".stage")) == 1
  tab.click("The Race That Named Years")
  expect tab.count(css(".line-up")) == 1 and tab.count(css(".bad-link")) == 0
}

type RefusingCopier {}

RefusingCopier is Copier {
  fn copy_text(self, _text: Str) -> Copier.copy_text { :refused }
}

test "a link that the browser won't copy can be read, and then put away"
    with Copier = RefusingCopier {} {
  reading = "{known_race.finished}#year1=1997&name1=Ana&year2=1987&name2=Bo"
  tab = open_tab(reading)
  tab.resize(360, 740)
  tab.click("Copy a link to this reading")
  expect tab.has_text(css(".toast"), reading)
  expect not tab.overflows_horizontally(css(".toast"))
  tab.click("Dismiss")
  wait(1s)
  expect tab.count(css(".toast")) == 0
}

test "no name is too long for anything that shows it, on any screen"
    with Copier = RefusingCopier {} {
  set_time_limit(120s)
  tab = open_tab("{known_race.finished}&year1=1997&year2=1987")
  tab.resize(each(360, 1280), 740)

  // The field takes thirty letters, and a link spells most of them with several characters.
  for letter in ["W", "Ж", "龍", "&"] {
    tab.type("First person’s name", letter.repeat(30))
    tab.type("Second person’s name", letter.repeat(30))
    tab.click("Copy a link to this reading")
    for part in ["html", ".paper", ".toast", ".toast > span"] {
      expect not tab.overflows_horizontally(css(part))
    }

    wait(1s)
    expect is_in_sight(tab, css(".toast"), 740)
    tab.click("Dismiss")
    wait(1s)
  }
}
