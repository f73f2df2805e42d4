// The one party that this browser keeps, for all races.
import storage
import widgets/dialog
import ./rules/party { Guest, Obstacle, Party, Refusal, Removal }
import ./rules/person { Person }

live saved = storage.slot("party", Party())

pub live mine = @saved.value

// The removals that can be undone, oldest first. They aren't saved, so they belong to this tab.
var removals: List<Removal> = []

pub live latest_removal: Removal? = @removals.last()

// How often the party has been replaced. It's saved only so that the other tabs hear of each time.
live replacements =
  storage.slot("party-replacements", 0, shows_notice: false, on.outside_change: @removals.clear())

// Each change is made to the party as it's saved now, which may be by another tab.
pub fn add(typed: Person) fails Refusal { @saved.change(party => party.add(typed)) }

pub fn correct(seen: Guest, typed: Person) fails Refusal {
  @saved.change(party => party.correct(seen, typed))
}

pub fn remove(name: Str) {
  if @saved.change(party => party.remove(name)) is some(removal) { @removals.push(removal) }
}

// A removal whose undoing is refused is still on offer.
pub fn undo() fails Obstacle {
  removal = @latest_removal else return
  @saved.change(party => party.bring_back(removal))
  drop_latest_removal()
}

pub fn drop_latest_removal() { _ = @removals.pop() }

// Makes another party mine. Returns false if that's declined, or the browser wouldn't save it.
pub fn keep(party: Party) -> Bool {
  if has_guests() {
    is_sure = await dialog.confirm(
      "Replace your party?",
      detail: "The guests that you have now will be removed.",
      accept: "Replace my party",
      is_destructive: true,
    )

    if not is_sure { return false }
  }

  replace_with(party)
  not @saved.has_failed
}

// This reads what's saved, in case another tab's guest hasn't been heard of yet.
fn has_guests() -> Bool {
  @saved.read_again()
  not @saved.value.guests.is_empty()
}

// This tab has the new party even if it couldn't be saved, but then the others still have the old.
fn replace_with(party: Party) {
  @saved.set(party)
  @removals.clear()
  if not @saved.has_failed { @replacements.change(count => count += 1) }
}
