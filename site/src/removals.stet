// The removals that this tab offers to undo. They aren't saved, so a reload ends them.
import storage
import ./rules/party { Removal }

// The oldest is first.
var offered: List<Removal> = []

pub live latest: Removal? = @offered.last()

pub fn offer(removal: Removal) { @offered.push(removal) }

pub fn drop_latest() { _ = @offered.pop() }

// The browser counts how often the party has been replaced, so that every tab hears of each time.
// This isn't a slot, since a slot that couldn't save would stop hearing the other tabs.
const replacements_key = "party-replacements"

fn replacements() -> Int { Storage.get(:local, replacements_key)?.to_int() else 0 }

var replacements_heard = replacements()

// A watch only says that the count may have changed.
live other_tabs = storage.watch(
  replacements_key,
  on.outside_change: if replacements() != @replacements_heard { end_here() },
)

// Returns false, and ends no offer, if there's no room to tell the other tabs.
pub fn end_in_every_tab() -> Bool {
  if not Storage.set(:local, replacements_key, "{replacements() + 1}") { return false }
  end_here()
  true
}

fn end_here() {
  @replacements_heard = replacements()
  @offered.clear()
}
