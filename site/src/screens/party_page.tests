import test_tabs { BrowserTab, css, open_tab, role, wait }
import ./any_tab { is_in_sight }
import ./known_party {
  add, correct, fox_keeping, fox_with, listed, open_party, seats, six, sketched, twelve,
}
import ./known_race

with test_tabs

const boar_race = "/?race=2027-boar-4242-swim-swim-swim-swim-swim-swim"

const otters: List<Text> = ["Uma 1993", "Al 1981", "Zoe 1993", "Bea 2005", "Max 1969", "Cal 1993"]

test "with no guests the chapter invites some, and it follows each change" {
  tab = fox_with([])
  expect tab.count(css(".invitation")) == 1 and sketched(tab) == []
  add(tab, ["de Witt 1990"])
  expect tab.count(css(".invitation")) == 0 and sketched(tab) == ["de Witt Fox Forgiving"]
  correct(tab, "de Witt", "birth year", "1989")
  expect sketched(tab) == ["de Witt Boar Vengeful"]
  tab.click("Remove de Witt")
  expect tab.count(css(".invitation")) == 1 and sketched(tab) == []
}

test "each guest has their animal and a trait, whose verses open" {
  tab = fox_with(six)
  expect sketched(tab) == [
    "Ana Fox Forgiving", "Bo Boar Vengeful", "Cy Frog Driven", "Di Otter Loyal", "Ed Mouse Brave",
    "Flo Duck Gracious",
  ]
  expect tab.count(css(".wheel button.lit")) == 6
  expect tab.texts(css(".sketch .trait p"))[4].starts_with("They are halfway to the trouble")
  expect tab.texts(css(".sketch:nth-of-type(5) .verse b")) == ["II.5"]
  expect tab.texts(css(".sketch:nth-of-type(6) .verse b")) == ["II.6"]
  tab.click(css(".sketch:nth-of-type(5) .citations button"))
  expect tab.has_text(css(".replay h2"), "Verse II.5,")
}

test "a trait is freed when the guest who had it leaves" {
  tab = fox_with(six)
  tab.click("Remove Di")
  expect sketched(tab)[3] == "Ed Mouse Loyal"
}

test "another race reads the same guests afresh" {
  tab = fox_with(six)
  tab.reload()
  open_party(tab, boar_race)
  expect sketched(tab)[0] == "Ana Hedgehog Brave" and sketched(tab)[5] == "Flo Fox Lucky"
}

test "guests with one animal share out its traits, and then repeat the strongest" {
  expect sketched(fox_with(otters)) == [
    "Uma Otter Loyal", "Al Otter Cunning", "Zoe Otter Resourceful", "Bea Otter Beloved",
    "Max Otter Eager", "Cal Otter Loyal",
  ]
}

test "a year that's corrected by twelve has the same animal and place" {
  tab = fox_with(six)
  correct(tab, "Bo", "birth year", "2001")
  expect sketched(tab)[1] == "Bo Boar Vengeful"
  expect tab.texts(css(".sign"))[1] == "2001 · Year of the Boar"
}

fn pair(number: Int) -> Text { ".pairs li:nth-child({number}) button" }

test "every pair is shown once, with the moons that Read for two gives it" {
  tab = fox_with(six)
  expect tab.texts(css(".pairs .names")) == [
    "Ana and Bo", "Ana and Cy", "Ana and Di", "Ana and Ed", "Ana and Flo", "Bo and Cy", "Bo and Di",
    "Bo and Ed", "Bo and Flo", "Cy and Di", "Cy and Ed", "Cy and Flo", "Di and Ed", "Di and Flo",
    "Ed and Flo",
  ]

  for number in 1..=15 {
    names = tab.texts(css(pair(number) + " bdi"))
    moons = tab.count(css(pair(number) + " .full"))
    tab.click(css(pair(number)))
    expect [tab.value("First person’s name"), tab.value("Second person’s name")] == names
    expect tab.count(css(".verdict .full")) == moons
    tab.click(role(:tab, "The party"))
  }
}

test "a pair opens in Read for two, where typing changes no guest" {
  tab = fox_with(six)
  tab.click("Bo and Cy, 1 moon")
  expect tab.is_visible("An Old Grudge") and tab.texts(css(".grounds b")) == ["II.7"]
  tab.type("First person’s name", "Bob")
  tab.type("Second person’s birth year", "2000")
  tab.click(role(:tab, "The party"))
  expect listed(tab) == six and tab.is_visible("Bo and Cy, 1 moon")
}

test "one guest makes no pair, and twelve make sixty-six" {
  (guests, pairs) = each((1, 0), (2, 1), (12, 66))
  expect fox_with(twelve[..guests]).count(css(".pairs button")) == pairs
}

test "a pair that's pressed opens with its verdict in sight" {
  set_time_limit(120s)
  (width, height) = each((390, 800), (800, 390), (1200, 900))
  tab = fox_with(twelve)
  tab.resize(width, height)
  for number in [1, 66] {
    tab.click(css(pair(number)))
    expect is_in_sight(tab, css(".verdict"), height)
    tab.click(role(:tab, "The party"))
  }
}

const ed_and_flo = "Ed and Flo, 4 moons"

fn phone_reading_ed_and_flo() -> BrowserTab {
  tab = fox_keeping(six)
  tab.resize(390, 800)
  tab.click(ed_and_flo)
  tab
}

fn expect_no_jump_to_the_pairs(tab: BrowserTab) {
  tab.click(role(:tab, "The party"))
  expect is_in_sight(tab, role(:tab, "The party"), 800)
  expect tab.bounding_box(css(".pairs")).y > 800.0
}

test "going straight back from a pair's reading puts that pair in sight, once" {
  set_time_limit(120s)
  tab = phone_reading_ed_and_flo()
  expect tab.count(css(".verdict .full")) == 4
  tab.click(role(:tab, "The party"))
  expect is_in_sight(tab, ed_and_flo, 800)
  tab.click(role(:tab, each("The years", "Read for two")))
  expect_no_jump_to_the_pairs(tab)
}

test "going back by way of another chapter doesn't jump to the pairs" {
  set_time_limit(120s)
  tab = phone_reading_ed_and_flo()
  tab.click(each(role(:tab, "The race"), "Fox, 2038"))
  tab.click(role(:tab, "Read for two"))
  expect_no_jump_to_the_pairs(tab)
}

test "any of twelve guests' pairs is put in sight, by key too, whatever was typed meanwhile" {
  set_time_limit(120s)
  tab = fox_keeping(twelve)
  for (width, height, number) in [(390, 800, 1), (390, 800, 66), (800, 390, 30), (1200, 900, 66)] {
    tab.resize(width, height)
    tab.click(css(pair(number)))
    tab.type("First person’s name", "Max")
    tab.press_in(role(:tab, "Read for two"), "right")
    expect is_in_sight(tab, css(pair(number)), height)
  }
}

test "the pair is found after another tab's changes, unless one of the two has gone" {
  set_time_limit(120s)
  (tab, another) = (phone_reading_ed_and_flo(), open_tab("/"))
  another.click("Remove Ed")
  add(another, ["Ed 1988"])
  another.click("Remove Ana")
  tab.click(role(:tab, "The party"))
  expect is_in_sight(tab, "Flo and Ed, 4 moons", 800)

  tab.click("Flo and Ed, 4 moons")
  another.click("Remove Flo")
  expect_no_jump_to_the_pairs(tab)
}

fn under_the_table(tab: BrowserTab) -> List<Text> { tab.texts(css(".total, p.uneasy")) }

test "of two seatings that tie, the guest who was added earlier comes first" {
  tab = fox_with(six)
  expect seats(tab) == "Ana 4 Cy 3 Di 3 Bo 4 Ed 4 Flo 5"
  expect under_the_table(tab) == ["23 moons in all"]
  for i, animal in ["fox", "frog", "otter", "boar", "mouse", "duck"] {
    expect tab.attribute(css(".seat:nth-child({i + 1}) .face"), "data-animal") == animal
  }

  expect tab.attribute(css(".neighbors:last-of-type"), "aria-label") == "Flo and Ana, 5 moons"
}

test "each race has its own seating, and neighbors with two moons are named" {
  tab = fox_with(six)
  tab.reload()
  open_party(tab, boar_race)
  expect seats(tab) == "Ana 4 Bo 4 Di 5 Cy 3 Ed 3 Flo 4"
  open_party(tab, known_race.fox_finished)
  tab.click("Remove Di")
  expect seats(tab) == "Ana 4 Cy 2 Ed 4 Bo 4 Flo 5"
  expect under_the_table(tab) == ["19 moons in all", "Cy and Ed sit together with only 2 moons."]
}

test "every uneasy pair of neighbors is named, even the last seat and the first" {
  tab = fox_with(["Cy 1994", "Ed 1988", "Bo 1989"])
  expect under_the_table(tab) == [
    "7 moons in all",
    "Cy and Ed sit together with only 2 moons.",
    "Bo and Cy sit together with only 1 moon.",
  ]
}

test "the worst pair counts before the total, and two guests have no table" {
  tab = fox_with(["Flo 1986", "Ana 1990", "Gus 1991", "Ivy 1995"])
  expect seats(tab) == "Flo 3 Gus 3 Ana 3 Ivy 3" and under_the_table(tab) == ["12 moons in all"]
  tab.click("Remove Gus")
  expect tab.count(css(".round-table")) == 1
  tab.click("Remove Ivy")
  expect tab.count(css(".round-table")) == 0 and under_the_table(tab) == []
  expect tab.count(css(".pairs button")) == 1 and tab.count(css(".pairs .full")) == 5
}

test "guests with one animal sit in the order added" {
  tab = fox_with(otters)
  expect seats(tab) == "Uma 3 Al 3 Zoe 3 Bea 3 Max 3 Cal 3"
  for number in 1..=15 { expect tab.count(css(pair(number) + " .full")) == 3 }
}

test "twelve guests are seated" {
  tab = fox_with(twelve)
  expect tab.texts(css(".seat bdi")).join(" ") == "Ana Bo Flo Jo Kit Lu Di Ivy Ed Hal Gus Cy"
  expect under_the_table(tab) == ["49 moons in all"]
  expect tab.count(css(".neighbors .full")) == 49
}

test "the seats go clockwise from the top, with each pair's moons between them" {
  tab = fox_with(six[..4])
  [top, right, bottom, left] = tab.bounding_boxes(css(".seat .portrait")) else panic("four seats")
  expect top.y < right.y < bottom.y and left.x < top.x < right.x
  expect (top.x - bottom.x).abs() < 1.0 and (left.y - right.y).abs() < 1.0
  moon = tab.bounding_boxes(css(".neighbors .moon"))[0]
  expect top.x + top.width < moon.x < right.x and top.y < moon.y < right.y
}

fn expect_all_to_fit(tab: BrowserTab) {
  for part in ["html", ".paper", "[role=tablist]", ".pairs"] {
    expect not tab.overflows_horizontally(css(part))
  }

  names = tab.bounding_boxes(css(".seat bdi"))
  faces = tab.bounding_boxes(css(".seat .portrait"))
  picture = tab.bounding_box(css(".round-table"))
  for i, name in names {
    expect picture.x <= name.x and name.x + name.width <= picture.x + picture.width
    expect not faces.any(face => face.overlaps(name))
    expect not names[..i].any(other => other.overlaps(name))
  }
}

test "a party of any size fits a phone, and no name covers a face or another name" {
  set_time_limit(120s)
  guests = each(twelve, twelve.map(guest => guest.pad_start(35, 'W')))
  tab = fox_with(guests)
  for count in reverse 3..=12 {
    for width in [360, 390] {
      tab.resize(width, 800)
      expect tab.count(css(".seat")) == count
      expect_all_to_fit(tab)
    }

    tab.press_in(css(".guests li:first-child button:last-child"), "enter")
  }

  tab.visit("/")
  expect not tab.overflows_horizontally(css("html"))
}

test "a name that's shortened at the table is given whole under the pointer" {
  name = "W".repeat(30)
  tab = fox_with(["{name} 1990"] + six[1..3])

  // A scroll puts a tooltip away, so this window is tall enough to need none.
  tab.resize(390, 1800)
  tab.hover(css(".seat:first-child"))
  wait(1s)
  tip = tab.bounding_box(role(:tooltip))
  expect tab.texts(role(:tooltip)) == [name] and tip.x >= 0.0 and tip.x + tip.width <= 390.0
  expect not tab.overflows_horizontally(role(:tooltip))
}
