// Changes to the party that fail, and above all a "Keep this party" that can't be saved.
import random
import test_tabs { BrowserTab, css, open_tab, role }
import ./any_tab { is_in_sight }
import ./known_party { add, correct, fox_with, listed, offered, six, tab_with }
import ./known_race

with test_tabs

const link_to_four =
  "{known_race.fox_finished}#guest=Di-1993&guest=Ed-1988&guest=Flo-1986&guest=Gus-1991"

fn keep(tab: BrowserTab) {
  tab.click("Keep this party")
  if tab.is_visible("Replace your party?") { tab.click("Replace my party") }
}

fn show_party(tab: BrowserTab) { tab.click(role(:tab, "The party")) }

fn reload_party(tab: BrowserTab) {
  tab.reload()
  show_party(tab)
}

// My party is Ana and Bo, with Cy removed, and a link's four couldn't be kept.
fn after_a_failed_keep() -> BrowserTab {
  tab = fox_with(six[..3])
  tab.click("Remove Cy")
  tab.visit(link_to_four)
  tab.set_storage_full(true)
  keep(tab)
  expect tab.texts(role(:alert))
    == ["This party couldn’t be saved, because the browser’s storage is full or blocked."]
  expect tab.address() == link_to_four
  expect tab.texts(css(".sketch header h3")) == ["Di", "Ed", "Flo", "Gus"]
  tab
}

test "a link's party that can't be saved leaves my guests and my offer to undo" {
  tab = after_a_failed_keep()
  tab.click("Show my party")
  expect listed(tab) == six[..2] and offered(tab) == "Cy"

  // A test's full storage refuses even a smaller party, which a browser's would take.
  tab.set_storage_full(false)
  tab.click("Remove Bo")
  reload_party(tab)
  expect listed(tab) == ["Ana 1990"]
}

test "a link's party that couldn't be saved is kept once there's room" {
  tab = after_a_failed_keep()
  tab.set_storage_full(false)
  keep(tab)
  for _ in 0..2 {
    expect listed(tab) == six[3..] + ["Gus 1991"] and offered(tab) is none
    expect tab.count(role(:alert)) == 0
    reload_party(tab)
  }
}

test "a link's party that can't be saved stays in the address" {
  link = "{known_race.fox_finished}#guest=Ana-1990"
  tab = open_tab(link)
  tab.set_storage_full(true)
  tab.click("Keep this party")
  expect tab.address() == link and tab.count(role(:alert)) == 1
  tab.set_storage_full(false)
  tab.reload()
  tab.click("Keep this party")
  expect listed(open_tab("/")) == ["Ana 1990"]
}

test "the offer stands if another tab couldn't save the party that it kept" {
  tab = tab_with(six)
  tab.click("Remove Cy")
  another = open_tab("{known_race.fox_finished}#guest=Zed-2000")
  another.set_storage_full(true)
  another.click("Keep this party")
  another.click("Replace my party")
  another.close()
  tab.click("Undo")
  expect listed(tab) == six
}

test "guests who couldn't be saved either are left too, until a party is really kept" {
  tab = fox_with(six[..1])
  tab.set_storage_full(true)
  add(tab, ["Bo 1989"])
  keep_from(tab, link_to_four)
  expect listed(tab) == six[..2]

  tab.set_storage_full(false)
  keep_from(tab, "{known_race.fox_finished}#guest=Ana-1990")
  expect listed(tab) == six[..1] and tab.count(role(:alert)) == 0
}

test "a guest who can't be saved is listed with a notice, and is lost unless a later save works" {
  tab = tab_with(["Ana 1990"])
  tab.set_storage_full(true)
  add(tab, ["Bo 1989"])
  expect listed(tab) == six[..2] and tab.has_text(role(:alert), "be saved")

  is_saved_later = each(false, true)
  if is_saved_later {
    tab.set_storage_full(false)
    add(tab, ["Cy 1994"])
  }

  tab.reload()
  expect listed(tab) == if is_saved_later { six[..3] } else { six[..1] }
}

test "keeping a party puts aside a saved one that can't be read" {
  tab = open_tab(link_to_four)
  tab.store(:local, "party", `{"guests": [`, is_heard: each(false, true))
  keep(tab)
  expect listed(tab).size == 4 and tab.stored(:local, "party.unread") == `{"guests": [`
}

test "the reason that a party wasn't kept is in sight, with the button to try again" {
  set_time_limit(120s)
  (width, height) = each((390, 800), (800, 390))
  tab = fox_with(six[..1])
  tab.resize(width, height)
  tab.visit(link_to_four)
  tab.set_storage_full(true)
  keep(tab)
  for part in [role(:alert), "Keep this party"] { expect is_in_sight(tab, part, height) }
}

type Step = add | remove | undo | keep | fill_storage | free_storage

// Things to try that can't succeed.
type Failure = unsaved_keep | bad_guest | bad_correction | blocked_undo

// Two tabs of one browser, which both show my party.
data Browser { tabs: List<BrowserTab>, is_full: Bool = false }

fn browser_with(guests: [Text], name: Str) -> Browser {
  one = fox_with(guests, browser: name)
  another = open_tab(known_race.fox_finished, browser: name)
  show_party(another)
  Browser { tabs: [one, another] }
}

fn Browser.set_full(edit self, is_full: Bool) {
  @is_full = is_full
  for tab in @tabs { tab.set_storage_full(is_full) }
}

fn keep_from(tab: BrowserTab, link: Str) {
  tab.visit(link)
  keep(tab)
  if tab.is_visible("Show my party") { tab.click("Show my party") } else { show_party(tab) }
}

fn Browser.take_step(edit self, side: Int, step: Step, name: Str) {
  tab = copy @tabs[side]
  match step {
    :add => add(tab, ["{name} 1990"])
    :remove => if tab.is_visible("Remove {name}") { tab.click("Remove {name}") }
    :undo => if offered(tab) is not none { tab.click("Undo") }
    :keep => keep_from(tab, "{known_race.fox_finished}#guest={name}-2001")
    :fill_storage => @set_full(true)
    :free_storage => @set_full(false)
  }
}

fn Browser.attempt(edit self, side: Int, failure: Failure) {
  tab = copy @tabs[side]
  names = tab.texts(css(".guests bdi"))
  match failure {
    :unsaved_keep => {
      was_full = @is_full
      @set_full(true)
      keep_from(tab, link_to_four)
      @set_full(was_full)
    }
    :bad_guest => add(tab, ["{names.first() else ""} 1961"])
    :bad_correction => if names.last() is some(name) {
      correct(tab, name, "birth year", "199")
      tab.click("Cancel")
    }
    :blocked_undo => if offered(tab) is some(name) and names.has(name) { tab.click("Undo") }
  }
}

fn Browser.state(self) -> List<(List<Text>, Text?, Text?)> {
  @tabs.map(tab => (listed(tab), offered(tab), tab.stored(:local, "party")))
}

// The harm may only show a few steps later, as when a tab has stopped hearing the other. A run
// takes seconds, so the steps are drawn from a few seeds.
test "a change that fails leaves no trace, then or later, in any tab" {
  set_time_limit(120s)
  var rng = random.new(each(0..6))
  var troubled = browser_with(six[..3], "troubled"), calm = browser_with(six[..3], "calm")
  for turn in 0..12 {
    (side, name) = (rng.below(2), ["Ana", "Bo", "Cy"][rng.below(3)])

    // The first step leaves an offer to undo, which a failure could lose.
    step = if turn == 0 { Step.remove } else { Step.all[rng.below(Step.all.size)] }
    troubled.take_step(side, step, name)
    calm.take_step(side, step, name)
    expect troubled.state() == calm.state()

    troubled.attempt(rng.below(2), Failure.all[rng.below(Failure.all.size)])
    expect troubled.state() == calm.state()
  }
}
