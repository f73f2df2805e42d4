import test_tabs { BrowserTab, css, open_tab, role, wait }
import ./screens/known_race

with test_tabs

// Opens what was last copied, in a browser that has never seen the race.
fn open_copied_link(tab: BrowserTab) -> BrowserTab {
  (_, query) = (tab.copied() else panic("nothing was copied")).cut('?')
  open_tab("/?{query else ""}", browser: "friend")
}

test "a friend who opens a link to a reading sees the same reading" {
  tab = open_tab(known_race.finished)
  tab.click("Read it for two friends")
  tab.type("First person’s birth year", "1997")
  tab.type("First person’s name", "Zoë & co #1 + 5%")
  tab.type("Second person’s birth year", "1987")
  tab.click("Copy a link to this reading")

  friend = open_copied_link(tab)
  expect friend.is_visible("A Proper Feud")
  expect friend.has_text(
    css(".forecast"),
    "Whatever Zoë & co #1 + 5% does, the Elk of 1987 will do back",
  )
}

test "a link to the almanac gives away nobody's name or year" {
  tab = open_tab("{known_race.finished}&year1=1997&name1=Ana&year2=1987")
  expect tab.value("First person’s name") == "Ana"
  tab.click("Copy link")
  expect (tab.copied() else "").ends_with(known_race.finished)
  expect open_copied_link(tab).is_visible("The Year of the Otter")
}

test "a link that's damaged, or would overload a back, says so and offers a new race" {
  tab = open_tab("/?race={each("", "2027-otter-7-ride.e", "2027-bear-7-ride.mouse")}")
  expect tab.count(css(".bad-link")) == 1
  tab.click("Race as the Otter")
  expect tab.count(css(".stage")) == 1
  tab.click("The Race That Named Years")
  expect tab.count(css(".line-up")) == 1 and tab.count(css(".bad-link")) == 0
}

type RefusingCopier {}

RefusingCopier is Copier {
  fn copy_text(self, _text: Str) -> Copier.copy_text { :refused }
}

test "a link that the browser won't copy can be read, and then put away"
    with Copier = RefusingCopier {} {
  reading = "{known_race.finished}&year1=1997&name1=Ana&year2=1987&name2=Bo"
  tab = open_tab(reading)
  tab.resize(360, 740)
  tab.click("Copy a link to this reading")
  expect tab.has_text(css(".toast"), reading)
  expect not tab.overflows_horizontally(css(".toast"))
  tab.click("Dismiss")
  wait(1s)
  expect tab.count(css(".toast")) == 0
}

test "no name is too long for anything that shows it, on any screen"
    with Copier = RefusingCopier {} {
  set_time_limit(120s)
  tab = open_tab("{known_race.finished}&year1=1997&year2=1987")
  tab.resize(each(360, 1280), 740)

  // The field takes thirty letters, and a link spells most of them with several characters.
  for letter in ["W", "Ж", "龍", "&"] {
    tab.type("First person’s name", letter.repeat(30))
    tab.type("Second person’s name", letter.repeat(30))
    tab.click("Copy a link to this reading")
    for part in ["html", ".paper", ".toast", ".toast > span"] {
      expect not tab.overflows_horizontally(css(part))
    }

    wait(1s)
    notice = tab.bounding_box(css(".toast"))
    expect notice.y >= 0.0 and notice.y + notice.height <= 740.0
    tab.click("Dismiss")
    wait(1s)
  }
}
