// The races that were run in this browser, newest first, kept as their codes.
import storage
import ./rules/tale { Tale }

const room = 12

live codes = storage.slot("races", List<Text>())

pub live tales = @codes.value.filter_map(code => Tale.parse(code))

// A move puts the longer tale in place of the shorter. A race that went another way from the same
// start, as in a second tab, is a different tale and is left alone.
pub fn keep(tale: Tale, in_place_of: Tale) {
  (code, old_code) = (tale.code(), in_place_of.code())
  @codes.change(codes => {
    codes.retain(it => it != code and it != old_code)
    codes.insert(0, code)
    codes.truncate(room)
  })
}
