import test_tabs { BrowserTab, css, open_blank_tab, open_tab, role }
import ./any_tab { copy_link, is_in_sight }
import ./known_party { add, correct, fox_with, listed, save_unheard, seats, six, sketched, twelve }
import ./known_race

with test_tabs

const fox = known_race.fox_finished
const odd_name = "Bo & Jo, #2 = 100%"

fn link_for_six() -> Text {
  tab = fox_with(six, browser: "sender")
  correct(tab, "Bo", "name", odd_name)
  link = copy_link(tab, "Copy a link to this party")
  tab.close()
  link
}

fn expect_linked_six(tab: BrowserTab) {
  expect seats(tab) == "Ana 4 Cy 3 Di 3 {odd_name} 4 Ed 4 Flo 5"
  expect tab.has_text(css(".notice"), "This party came by link.")
  expect tab.count(css(".guest-editor")) == 0
}

fn saved_party() -> List<Text> {
  tab = open_tab("/")
  guests = listed(tab)
  tab.close()
  guests
}

test "a link shows its own party, through a reload, and mine stays saved" {
  link = link_for_six()
  expect link.cut('#').0 == fox
  tab = open_tab("/")
  if each(false, true) { add(tab, ["Zed 2000"]) }
  (mine, stored) = (saved_party(), tab.stored(:local, "party"))
  tab.visit(link)
  expect_linked_six(tab)
  tab.reload()
  expect_linked_six(tab)
  expect copy_link(tab, "Copy a link to this party") == link
  expect saved_party() == mine and tab.stored(:local, "party") == stored

  tab.click("Show my party")
  expect listed(tab) == mine and sketched(tab).size == mine.size
  expect tab.address() == fox and tab.count(css(".notice")) == 0
}

test "a link shows its party in a tab that already shows the race" {
  link = link_for_six()
  tab = open_tab(each(fox, link, "{fox}#guest=Zed-2000", "{fox}#year1=1997&year2=1987"))
  tab.click(role(:tab, "The race"))
  tab.visit(link)
  expect_linked_six(tab)
}

test "any guest's name comes back exactly, and is never before the #" {
  names: List<Text> = [
    "a  b", "a+b", "%26%2525", "&guest=Eve-1990", "#?/;\\", ":~:text=a", "<\"'`>", "Zoë 龍🐉", "..",
    "-", "e\u{301}", "é",
  ]

  sender = fox_with(names.map(name => "{name} 1990"), browser: "sender")
  link = copy_link(sender, "Copy a link to this party")
  expect link.cut('#').0 == fox and not link.contains(":~:")
  tab = open_tab(link)
  for i, name in names {
    expect tab.attribute(css(".seat:nth-child({i + 1})"), "data-tip") == name
  }
}

test "a link to the almanac names no guest, and one to a reading names only its two" {
  tab = if each(false, true) { open_tab(link_for_six()) } else { fox_with(six) }
  expect copy_link(tab, "Copy link") == fox
  tab.click("Ana and Cy, 4 moons")
  expect copy_link(tab, "Copy a link to this reading")
    == "{fox}#year1=1990&name1=Ana&year2=1994&name2=Cy"
}

test "a link to a party takes nobody from an old query" {
  tab = open_tab("{fox}&year1=1990&name1=Ana&year2=1993#guest=Zed-2000")
  tab.click(role(:tab, "Read for two"))
  expect tab.value("First person’s name") == ""
}

test "a link with a guest that the form would refuse is damaged, and the rest still works" {
  tab = open_tab("/")
  add(tab, ["Zed 2000"])
  thirteen = (twelve[6..] + ["Max 2000"]).map(it => "&guest={it.replace(" ", "-")}").join("")
  damaged = each("Cy-94", "Ana-1994", "+-1994", "Cy", "{"C".repeat(31)}-1994", "Cy-1994{thirteen}")
  tab.visit(link_for_six().replace("Cy-1994", damaged))
  expect tab.has_text(role(:alert), "This link’s party is damaged")
  expect not tab.has_text(css("body"), "Ana") and tab.count(css(".wheel button.lit")) == 0
  expect tab.texts(css(".paper button")) == ["Show my party"]

  tab.click(role(:tab, "The years"))
  expect tab.is_visible("The Year of the Fox")
  tab.click(role(:tab, "The party"))
  tab.click("Show my party")
  expect sketched(tab) == ["Zed Mouse Loyal"] and tab.count(css(".pairs, .round-table")) == 0
}

test "a link's party is damaged if a year has zeros before its four digits" {
  tab = open_tab("{fox}#guest=Ana-01994")
  expect tab.texts(css(".paper button")) == ["Show my party"]
  expect tab.has_text(role(:alert), "This link’s party is damaged")
}

test "a link's guest is trimmed and may have a hyphen, and other fields are passed over" {
  tab = open_tab("{fox}#guest=%20Mary-Jane%20-1990&utm=x")
  expect tab.texts(css(".sketch header h3")) == ["Mary-Jane"]
  expect tab.texts(css(".sketch .sign")) == ["1990 · Year of the Fox"]
}

test "a link's party is damaged if its one guest is blank" {
  expect open_tab("{fox}#guest=").has_text(role(:alert), "This link’s party is damaged")
}

test "keeping a link's party asks first, and from then on it's mine" {
  tab = open_tab("/")
  add(tab, ["Zed 2000"])
  tab.visit(link_for_six())
  tab.click("Keep this party")
  tab.click("Cancel")
  expect_linked_six(tab)
  expect saved_party() == ["Zed 2000"]

  tab.click("Keep this party")
  tab.click("Replace my party")
  expect tab.address() == fox and tab.count(css(".notice")) == 0
  tab.click("Remove Di")
  tab.reload()
  tab.click(role(:tab, "The party"))
  expect listed(tab) == ["Ana 1990", "{odd_name} 1989", "Cy 1994", "Ed 1988", "Flo 1986"]
}

test "keeping asks nothing if I have no guests" {
  tab = open_tab("{fox}#guest=Ana-1990")
  tab.click("Keep this party")
  expect listed(tab) == ["Ana 1990"] and saved_party() == ["Ana 1990"]
}

test "keeping asks about a guest whom another tab has only just added" {
  tab = open_tab("{fox}#guest=Ana-1990")
  save_unheard(tab, ["Zed 2000"])
  tab.click("Keep this party")
  expect tab.is_visible("Replace your party?") and saved_party() == ["Zed 2000"]
}

test "a question about one link's party is dropped when another link is opened" {
  tab = fox_with(["Zed 2000"])
  tab.visit("{fox}#guest=Ana-1990")
  tab.click("Keep this party")
  tab.visit("{fox}#guest=Bo-1989")
  expect tab.count(css("dialog")) == 0 and saved_party() == ["Zed 2000"]
  tab.click("Keep this party")
  tab.click("Replace my party")
  expect saved_party() == ["Bo 1989"]
}

fn expect_chapter_in_sight(tab: BrowserTab, height: Int) {
  for part in [role(:tab, "The party"), "Show my party"] { expect is_in_sight(tab, part, height) }
}

test "a link to a party opens with its chapter in sight" {
  set_time_limit(120s)
  (width, height) = each((390, 800), (800, 390), (1200, 900))
  link = "{fox}#guest=Ana-1990&guest=Bo-1989&guest=Cy-1994"
  tab = open_blank_tab()
  tab.resize(width, height)

  // The second time, the tab already shows the link, and has been scrolled to its end.
  for _ in 0..2 {
    tab.visit(link)
    expect_chapter_in_sight(tab, height)
    expect tab.bounding_box(css(".round-table")).y < F64(height)
    tab.focus(css(".pairs li:last-child button"))
  }

  tab.visit("{link}&guest=Di")
  expect_chapter_in_sight(tab, height)
}

test "pressing things at random in a party breaks nothing" {
  set_time_limit(120s)
  tab = open_tab("{fox}#guest=Ana-1990&guest=Bo-1989&guest=Cy-1994&guest=Di-1993")
  if each(false, true) { tab.click("Keep this party") }
  tab.run_random_steps(40)
  expect tab.count(css("main")) == 1
}
