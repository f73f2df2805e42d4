// The one party that this browser saves, for all races.
import json
import storage
import ./removals
import ./rules/party { Guest, Obstacle, Party, Refusal }
import ./rules/person { Person }

const party_key = "party"

// If this can't save a change, it shows a notice, and holds the change until a later save works.
live saved = storage.slot(party_key, Party())

pub live mine = @saved.value

// Each change is made to the party as it's saved now, which may be by another tab.
pub fn add(typed: Person) fails Refusal { @saved.change(party => party.add(typed)) }

pub fn correct(seen: Guest, typed: Person) fails Refusal {
  @saved.change(party => party.correct(seen, typed))
}

pub fn remove(name: Str) {
  if @saved.change(party => party.remove(name)) is some(removal) { removals.offer(removal) }
}

// A removal whose undoing is refused is still on offer.
pub fn undo() fails Obstacle {
  removal = removals.latest else return
  @saved.change(party => party.bring_back(removal))
  removals.drop_latest()
}

// This reads what's saved, in case another tab's guest hasn't been heard of yet.
pub fn has_guests() -> Bool {
  @saved.read_again()
  not @saved.value.guests.is_empty()
}

// Makes another party mine, and ends every offer to undo. Returns false if it can't do both, and
// then my party and the offers are as they were. The slot would hold on to a party that it couldn't
// save, so it's only given this one once the browser has taken it.
pub fn replace_with(party: Party) -> Bool {
  earlier = Storage.get(:local, party_key)

  // Text that can't be read is put aside first, as the slot would do.
  if @saved.is_unreadable and not Storage.set(:local, "{party_key}.unread", earlier) {
    return false
  }

  if not Storage.set(:local, party_key, json.encode(party)) { return false }
  if not removals.end_in_every_tab() {
    // There was room for this a moment ago.
    _ = Storage.set(:local, party_key, earlier)
    return false
  }

  // The slot may still hold earlier changes that it couldn't save. Reading again wouldn't make it
  // drop those and its notice, but a save that works does.
  @saved.set(party)
  true
}
