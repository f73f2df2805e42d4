// The races that were run in this browser, newest first, saved as their codes.
import json { Json }
import storage
import ./rules/shelving { Entry, shelved }
import ./rules/tale { Tale }

data Shelf { codes: List<Text> = [] }
Shelf is Json

live saved = storage.slot("races", Shelf {})

pub live tales = @saved.value.codes.filter_map(code => Tale.parse(code))

// A move puts the longer tale in place of the shorter. A race that went another way from the same
// start, as in a second tab, is a different tale and is left alone.
pub fn put(tale: Tale, in_place_of: Tale) {
  (code, old_code) = (tale.code(), in_place_of.code())
  @saved.change(shelf => {
    shelf.codes.retain(it => it != code and it != old_code)
    shelf.codes.insert(0, code)
    shelf.codes = shelved(shelf.codes.filter_map(it => entry_for(it))).map(entry => entry.code)
  })
}

fn entry_for(code: Str) -> Entry? {
  Entry { code, is_finished: (try Tale.parse(code)).is_finished() }
}
