import test_tabs { BrowserTab, css, open_tab, role }
import ./known_party { fox_with, listed, offered, six }
import ./known_race

with test_tabs

const link_to_four =
  "{known_race.fox_finished}#guest=Di-1993&guest=Ed-1988&guest=Flo-1986&guest=Gus-1991"

fn keep(tab: BrowserTab) {
  tab.click("Keep this party")
  if tab.is_visible("Replace your party?") { tab.click("Replace my party") }
}

fn reload_party(tab: BrowserTab) {
  tab.reload()
  tab.click(role(:tab, "The party"))
}

// My party is Ana and Bo, with Cy removed, and a link's four couldn't be kept.
fn after_a_failed_keep() -> BrowserTab {
  tab = fox_with(six[..3])
  tab.click("Remove Cy")
  tab.visit(link_to_four)
  tab.set_storage_full(true)
  keep(tab)
  expect tab.has_text(role(:alert), "be saved") and tab.address() == link_to_four
  expect tab.texts(css(".sketch header h3")) == ["Di", "Ed", "Flo", "Gus"]
  tab
}

test "a link's party that can't be saved leaves my guests and my offer to undo" {
  tab = after_a_failed_keep()
  tab.click("Show my party")
  expect listed(tab) == six[..2] and offered(tab) == "Cy"

  // A test's full storage refuses even a smaller party, which a browser's would take.
  tab.set_storage_full(false)
  tab.click("Remove Bo")
  reload_party(tab)
  expect listed(tab) == ["Ana 1990"]
}

test "a link's party that couldn't be saved is kept once there's room" {
  tab = after_a_failed_keep()
  tab.set_storage_full(false)
  keep(tab)
  for _ in 0..2 {
    expect listed(tab) == six[3..] + ["Gus 1991"] and offered(tab) is none
    expect tab.count(role(:alert)) == 0
    reload_party(tab)
  }
}
