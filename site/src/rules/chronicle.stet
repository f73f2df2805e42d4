// The record of a race. Each event in it is a verse, which the almanac cites by its index.
import ./animals { Animal }
import ./events { Act, Event }
import ./river { River }

// `rivers[i]` is the river just before verse i. The river moves only by its verses, and each verse
// was possible when it was written, so what the chronicle says is what happened.
pub type Chronicle {
  // The animal that the player guided, if there was one.
  pub readonly hero: Animal?,
  pub readonly verses: List<Event>,
  pub readonly rivers: List<River>,
}
  claim @rivers.size == @verses.size + 1 and @rivers[0] == River()
  claim every i, verse in @verses {
    @rivers[i].allows(verse) and @rivers[i + 1] == @rivers[i].after(verse)
  }

pub fn Chronicle.new(hero: Animal? = none) -> Chronicle {
  Chronicle { hero, verses: [], rivers: [River()] }
}

pub fn Chronicle.river(self) -> River { @rivers[@verses.size] }

// allow(slow-guard): The only loop in the `require` is over the twelve animals.
pub fn Chronicle.write(edit self, event: Event) {
  require @river().allows(event)
  claim @hero == old @hero and @verses == old @verses + [event]
  claim @river() == old @river().after(event)

  next = @river().after(event)
  @verses.push(event)
  @rivers.push(next)
}

pub fn Chronicle.act_at(self, verse: Int) -> Act? {
  :act(act) = try @verses.get(verse) else return none
  act
}

// The verses that tell of a deed between these two, in order.
pub fn Chronicle.dealings(self, one: Animal, another: Animal) -> List<Int> {
  claim every verse in result { 0 <= verse < @verses.size }
  claim every i in 0..@verses.size {
    result.has(i) == (@verses[i] is :act(act) and act.is_between(one, another))
  }

  claim every verse in result { verse <= result[result.size - 1] }

  var found = List<Int>()
  for i, verse in @verses {
    if verse is :act(act) and act.is_between(one, another) { found.push(i) }
  }

  found
}

// The last verse before `end` in which `giver` did `receiver` a kindness or a wrong.
pub fn Chronicle.last_deed(self, giver: Animal, receiver: Animal, end: Int) -> Int? {
  require 0 <= end <= @verses.size

  @verses[..end].find_last_where(
    verse => verse is :act(act) and act.giver() == giver and act.receiver() == receiver
  )
}

pub type Feeling = grateful | indifferent | bitter

// An animal goes by the last thing that the other did to it, so a grudge can be mended.
pub fn Chronicle.feeling_before(self, end: Int, animal: Animal, toward: Animal) -> Feeling {
  require 0 <= end <= @verses.size

  verse = @last_deed(toward, animal, end) else return :indifferent
  if @verses[verse] is :act(act) and act.deed.is_betrayal { :bitter } else { :grateful }
}

pub fn Chronicle.feeling(self, animal: Animal, toward: Animal) -> Feeling {
  @feeling_before(@verses.size, animal, toward)
}
