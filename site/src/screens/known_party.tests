// The guests that the page tests share, each as a name, a space and a year.
import test_tabs { BrowserTab, css, open_tab, role }
import ./known_race

pub const six: List<Text> = ["Ana 1990", "Bo 1989", "Cy 1994", "Di 1993", "Ed 1988", "Flo 1986"]

pub const twelve: List<Text> =
  six + ["Gus 1991", "Hal 1992", "Ivy 1995", "Jo 1996", "Kit 1997", "Lu 1987"]

fn name_and_year(guest: Str) -> (Text, Text) {
  (name, year) = guest.cut_last(' ')
  (name, year else panic("a guest has a year"))
}

pub fn add(tab: BrowserTab, guests: [Text]) {
  for guest in guests {
    (name, year) = name_and_year(guest)
    tab.type("New guest’s name", name)
    tab.type("New guest’s birth year", year)
    tab.click("Add guest")
  }
}

pub fn correct(tab: BrowserTab, name: Str, field: Str, typed: Str) {
  tab.click("Correct {name}")
  tab.type("Corrected {field}", typed)
  tab.click("Save")
}

// Another tab saves these guests as the party, and this one hasn't heard of it yet.
pub fn save_unheard(tab: BrowserTab, guests: [Text]) {
  written = guests
    .map(guest => name_and_year(guest))
    .map(((name, year)) => "\{\"name\": \"{name}\", \"year\": {year}}")
  tab.store(:local, "party", "\{\"guests\": [{written.join(", ")}]}", is_heard: false)
}

pub fn listed(tab: BrowserTab) -> List<Text> { tab.texts(css(".guests .who")) }

// Whom the offer to undo names. It's none if there's no line, and then there's no button either.
pub fn offered(tab: BrowserTab) -> Text? {
  lines = tab.texts(css(".undo-offer .who"))
  expect tab.count(role(:button, "Undo")) == lines.size
  line = try lines.first()
  line.strip_prefix("You removed ")?.strip_suffix(".") else panic("the line says {line}")
}

// Adds the guests on the first screen.
pub fn tab_with(guests: [Text]) -> BrowserTab {
  tab = open_tab("/")
  add(tab, guests)
  tab
}

// Keeps the guests from a link to the Fox's race, which in Chromium is far quicker than typing.
pub fn fox_keeping(guests: [Text]) -> BrowserTab {
  written = guests.map(guest => "guest={guest.replace(" ", "-")}").join("&")
  tab = open_tab("{known_race.fox_finished}#{written}")
  tab.click("Keep this party")
  tab
}

// Adds the guests on the first screen, and turns to their chapter of the Fox's race.
pub fn fox_with(guests: [Text], browser: Str = "tab") -> BrowserTab {
  tab = open_tab("/", browser: browser)
  add(tab, guests)
  open_party(tab, known_race.fox_finished)
  tab
}

pub fn open_party(tab: BrowserTab, race: Str) {
  tab.visit(race)
  tab.click(role(:tab, "The party"))
}

// Each is like "Ana Fox Forgiving", and the face has to be that animal's.
pub fn sketched(tab: BrowserTab) -> List<Text> {
  (signs, qualities) = (tab.texts(css(".sketch .sign")), tab.texts(css(".sketch .trait h3")))
  var found = List<Text>()
  for i, name in tab.texts(css(".sketch header h3")) {
    animal = signs[i].cut_last(' ').1 else panic("a sign ends with its animal")
    face = css(".sketch:nth-of-type({i + 1}) .face")
    expect tab.attribute(face, "data-animal") == animal.lower_ascii()
    found.push("{name} {animal} {qualities[i]}")
  }

  found
}

// The names clockwise from the top, each with the moons between it and the next.
pub fn seats(tab: BrowserTab) -> Text {
  var found = List<Text>()
  for i, name in tab.texts(css(".seat bdi")) {
    found.push("{name} {tab.count(css(".neighbors:nth-of-type({i + 1}) .full"))}")
  }

  found.join(" ")
}

pub fn seats_in_words(tab: BrowserTab) -> List<Text> { tab.texts(css(".seats-in-words li")) }
