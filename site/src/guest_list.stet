// The one party that this browser keeps, for all races.
import json
import storage
import widgets/dialog
import ./rules/party { Guest, Obstacle, Party, Refusal, Removal }
import ./rules/person { Person }

const party_key = "party"
const replacements_key = "party-replacements"

live saved = storage.slot(party_key, Party())

pub live mine = @saved.value

// The removals that can be undone, oldest first. They aren't saved, so they belong to this tab.
var removals: List<Removal> = []

pub live latest_removal: Removal? = @removals.last()

// How often the party has been replaced. It's saved only so that the other tabs hear of each time.
live replacements =
  storage.slot(replacements_key, 0, shows_notice: false, on.outside_change: @removals.clear())

// Each change is made to the party as it's saved now, which may be by another tab.
pub fn add(typed: Person) fails Refusal { @saved.change(party => party.add(typed)) }

pub fn correct(seen: Guest, typed: Person) fails Refusal {
  @saved.change(party => party.correct(seen, typed))
}

pub fn remove(name: Str) {
  if @saved.change(party => party.remove(name)) is some(removal) { @removals.push(removal) }
}

// A removal whose undoing is refused is still on offer.
pub fn undo() fails Obstacle {
  removal = @latest_removal else return
  @saved.change(party => party.bring_back(removal))
  drop_latest_removal()
}

pub fn drop_latest_removal() { _ = @removals.pop() }

pub type Outcome = kept | declined | unsaved

// Makes another party mine. Nothing changes unless it's kept.
pub fn keep(party: Party) -> Outcome {
  if has_guests() {
    is_sure = await dialog.confirm(
      "Replace your party?",
      detail: "The guests that you have now will be removed.",
      accept: "Replace my party",
      is_destructive: true,
    )

    if not is_sure { return :declined }
  }

  if replace_with(party) { :kept } else { :unsaved }
}

// This reads what's saved, in case another tab's guest hasn't been heard of yet.
fn has_guests() -> Bool {
  @saved.read_again()
  not @saved.value.guests.is_empty()
}

fn replace_with(party: Party) -> Bool {
  if not store_replacement(party) { return false }
  @saved.set(party)
  @removals.clear()
  true
}

// Stores both the party and the count, or neither. This goes around their slots, since a slot holds
// on to a value that it couldn't save.
fn store_replacement(party: Party) -> Bool {
  earlier = Storage.get(:local, party_key)

  // Text that can't be read is put aside first, as the slot would do.
  if @saved.is_unreadable and not Storage.set(:local, "{party_key}.unread", earlier) {
    return false
  }

  if not Storage.set(:local, party_key, json.encode(party)) { return false }

  count = Storage.get(:local, replacements_key)?.to_int() else 0
  if Storage.set(:local, replacements_key, "{count + 1}") { return true }

  // There was room for this a moment ago.
  _ = Storage.set(:local, party_key, earlier)
  false
}
