import test_tabs { BrowserTab, css, role }
import ./known_party { add, correct, fox_with, open_party, six, sketched }
import ./known_race

with test_tabs

const boar_race = "/?race=2027-boar-4242-swim-swim-swim-swim-swim-swim"

const otters: List<Text> = ["Uma 1993", "Al 1981", "Zoe 1993", "Bea 2005", "Max 1969", "Cal 1993"]

test "with no guests the chapter invites some, and it follows each change" {
  tab = fox_with([])
  expect tab.count(css(".invitation")) == 1 and sketched(tab) == []
  add(tab, ["de Witt 1990"])
  expect tab.count(css(".invitation")) == 0 and sketched(tab) == ["de Witt Fox Forgiving"]
  correct(tab, "de Witt", "birth year", "1989")
  expect sketched(tab) == ["de Witt Boar Vengeful"]
  tab.click("Remove de Witt")
  expect tab.count(css(".invitation")) == 1 and sketched(tab) == []
}

test "each guest has their animal and a trait, whose verses open" {
  tab = fox_with(six)
  expect sketched(tab) == [
    "Ana Fox Forgiving", "Bo Boar Vengeful", "Cy Frog Driven", "Di Otter Loyal", "Ed Mouse Brave",
    "Flo Duck Gracious",
  ]
  expect tab.count(css(".wheel button.lit")) == 6
  expect tab.texts(css(".sketch .trait p"))[4].starts_with("They are halfway to the trouble")
  expect tab.texts(css(".sketch:nth-of-type(5) .verse b")) == ["II.5"]
  expect tab.texts(css(".sketch:nth-of-type(6) .verse b")) == ["II.6"]
  tab.click(css(".sketch:nth-of-type(5) .citations button"))
  expect tab.has_text(css(".replay h2"), "Verse II.5,")
}

test "a trait is freed when the guest who had it leaves" {
  tab = fox_with(six)
  tab.click("Remove Di")
  expect sketched(tab)[3] == "Ed Mouse Loyal"
}

test "another race reads the same guests afresh" {
  tab = fox_with(six)
  tab.reload()
  open_party(tab, boar_race)
  expect sketched(tab)[0] == "Ana Hedgehog Brave" and sketched(tab)[5] == "Flo Fox Lucky"
}

test "guests with one animal share out its traits, and then repeat the strongest" {
  expect sketched(fox_with(otters)) == [
    "Uma Otter Loyal", "Al Otter Cunning", "Zoe Otter Resourceful", "Bea Otter Beloved",
    "Max Otter Eager", "Cal Otter Loyal",
  ]
}

test "a year that's corrected by twelve has the same animal and place" {
  tab = fox_with(six)
  correct(tab, "Bo", "birth year", "2001")
  expect sketched(tab)[1] == "Bo Boar Vengeful"
  expect tab.texts(css(".sign"))[1] == "2001 · Year of the Boar"
}
