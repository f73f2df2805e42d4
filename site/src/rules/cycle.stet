// The cycle of years that a finishing order sets.
import ./animals { Animal }

pub const length = 12

// The winner names `first_year`, the runner-up names the next year, and so on round, into the past
// as well as the future.
pub type Cycle { pub readonly order: List<Animal>, pub readonly first_year: Int }
  claim @order.size == length
  claim every animal: Animal { @order.has(animal) }
  claim every i in 0..length {
    every j in 0..i { @order[i] != @order[j] }
  }

pub fn Cycle.new(take order: List<Animal>, first_year: Int) -> Cycle {
  proved require is_permutation(order, Animal.all)
  claim result.order == order and result.first_year == first_year

  Cycle { order, first_year }
}

pub fn Cycle.animal_of(self, year: Int) -> Animal {
  @order[(year.floor_mod(length) - @first_year.floor_mod(length)).floor_mod(length)]
}

// How many animals landed before this one.
pub fn Cycle.rank_of(self, animal: Animal) -> Int {
  claim 0 <= result < length and @order[result] == animal

  @order.find(animal) else panic("every animal has a place")
}

// The one year that this animal owns, among the twelve that begin with `from`.
pub fn Cycle.year_of(self, animal: Animal, from: Int) -> Int {
  claim from <= result < from + length and @animal_of(result) == animal

  from + (@first_year + @rank_of(animal) - from).floor_mod(length)
}

pub proof fn years_follow_the_finish(cycle: Cycle, rank: Int, year: Int) {
  require 0 <= rank < length and year == cycle.first_year + rank
  claim cycle.animal_of(year) == cycle.order[rank]
}

// Two years have the same animal if they are a multiple of twelve apart, and not otherwise. With
// the claim of `year_of`, that gives each animal exactly one year in any twelve.
pub proof fn animals_return_every_twelve_years(cycle: Cycle, year: Int, other: Int) {
  claim (cycle.animal_of(year) == cycle.animal_of(other)) == ((year - other) % 12 == 0)
}
