// Which of the races that were run in this browser stay on its shelf.

// There's this much room for finished races, and as much again for unfinished ones.
const room = 12

pub data Entry { code: Text, is_finished: Bool }

spec fn finished(entries: [Entry]) -> [Entry] { entries.filter(entry => entry.is_finished) }

spec fn unfinished(entries: [Entry]) -> [Entry] { entries.filter(entry => not entry.is_finished) }

spec fn newest_twelve(entries: [Entry]) -> [Entry] { entries[..min(12, entries.size)] }

// Both lists have the newest race first.
pub fn shelved(entries: [Entry]) -> List<Entry> {
  claim finished(result) == newest_twelve(finished(entries))
  claim unfinished(result) == newest_twelve(unfinished(entries))

  var found = List<Entry>()
  for entry in entries {
    if found.count(newer => newer.is_finished == entry.is_finished) < room { found.push(entry) }
  }

  found
}

// An unfinished race never pushes a finished one off the list.
pub proof fn an_unfinished_race_costs_no_almanac(entries: [Entry]) {
  require entries.size > 0 and not entries[0].is_finished
  claim finished(shelved(entries)) == finished(shelved(entries[1..]))
}
