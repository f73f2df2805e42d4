fn backward_cycle() -> Cycle { Cycle(Animal.all.reversed(), 2027) }

test "the winner names the year of the race, and the last to land names the year before" {
  cycle = backward_cycle()
  expect cycle.animal_of(2027) == :bear
  expect cycle.animal_of(2028) == :elk
  expect cycle.animal_of(2026) == :mouse
  expect cycle.animal_of(1991) == :bear
  expect cycle.year_of(:elk, 1990) == 1992
}

test "each animal owns one of any twelve years in a row" (from: i16, animal: Animal) {
  cycle = backward_cycle()
  years = List.filled_by(12, i => Int(from) + i)
  expect years.filter(year => cycle.animal_of(year) == animal) == [cycle.year_of(animal, from)]
}
