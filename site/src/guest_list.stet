// The one party that this browser keeps, for all races.
import storage
import ./rules/party { Guest, Party, Refusal }
import ./rules/person { Person }

live saved = storage.slot("party", Party())

pub live mine = @saved.value

// Each change is made to the party as it's saved now, which may be by another tab.
pub fn add(typed: Person) fails Refusal { @saved.change(party => party.add(typed)) }

pub fn correct(seen: Guest, typed: Person) fails Refusal {
  @saved.change(party => party.correct(seen, typed))
}

pub fn remove(name: Str) { @saved.change(party => party.remove(name)) }

// This reads what's saved, in case another tab's guest hasn't been heard of yet.
pub fn has_guests() -> Bool {
  @saved.read_again()
  not @saved.value.guests.is_empty()
}

// Returns false if the browser wouldn't save it.
pub fn replace_with(party: Party) -> Bool {
  @saved.set(party)
  not @saved.has_failed
}
