// A race that's over, and the cycle of years that it set.
import ./animals { Animal }
import ./chronicle { Chronicle }
import ./cycle { Cycle, length }

// The chronicle ends with the twelve landings, in the order of the cycle.
pub type Almanac { pub readonly chronicle: Chronicle, pub readonly cycle: Cycle }
  claim @chronicle.verses.size >= length
  claim every rank, animal in @cycle.order {
    @chronicle.verses[@chronicle.verses.size - length + rank] == :land(animal, rank)
  }

// Brings everyone ashore. The winner names `year`.
pub fn Almanac.new(race: Chronicle, year: Int) -> Almanac {
  claim result.cycle.order == race.river().standings() and result.cycle.first_year == year
  claim result.chronicle.verses[..result.chronicle.verses.size - length] == race.verses

  order = race.river().standings()
  var chronicle = copy race
  for rank, animal in order { chronicle.write(:land(animal, rank)) }
  Almanac { chronicle, cycle: Cycle(order, year) }
}

// The verse in which this animal reached the far bank.
pub fn Almanac.landing(self, animal: Animal) -> Int {
  claim @chronicle.verses.get(result) == :land(animal, @cycle.rank_of(animal))

  @chronicle.verses.size - length + @cycle.rank_of(animal)
}
