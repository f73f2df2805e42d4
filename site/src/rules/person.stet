// Someone to read the almanac for, as typed into the form.
import unicode
import ./almanac { Almanac }
import ./animals { Animal }
import ./cycle { Cycle }
import ./tale { Year }
import ./verdicts { Verdict }

pub data Person { name: Text = "", year: Text = "" }

// A birth year has to be written in full, or someone born in '94 would be read as a Roman.
pub fn parse_birth_year(text: Str) -> Year? {
  // Each year has just one spelling, apart from the spaces around it.
  claim every year: Year { (result == year) == (text.trim() == "{year}") }

  digits = text.trim()
  if digits.size != 4 { return none }
  Year.of(try digits.parse_digits(10))
}

pub fn Person.animal(self, cycle: Cycle) -> Animal? { cycle.animal_of(try parse_birth_year(@year)) }

// A name is optional, since an animal and a year will do. A name is never respelled, so to
// begin a heading, pass "The".
pub fn Person.called(self, animal: Animal, article: Str = "the") -> Text {
  name = unicode.trim(@name)
  if name.is_empty() { "{article} {animal.title} of {@year.trim()}" } else { name }
}

pub proof fn a_birth_year_gets_its_animal(cycle: Cycle, person: Person, year: Year) {
  require person.year == "{year}"
  claim person.animal(cycle) == cycle.animal_of(year)
}

// A verdict, and the people who have its first and second animals.
pub data Pair { verdict: Verdict, first: Person, second: Person }

// This is none until both years have been given.
pub fn pair_of(almanac: Almanac, one: Person, another: Person) -> Pair? {
  spec cycle = almanac.cycle
  claim never panics
  claim (result is none) == (one.animal(cycle) is none or another.animal(cycle) is none)

  // Both people are in it, and each has the part that their own animal played.
  claim if result is some(pair) {
    ((pair.first, pair.second) == (one, another) or (pair.first, pair.second) == (another, one))
      and pair.first.animal(cycle) == pair.verdict.first
      and pair.second.animal(cycle) == pair.verdict.second
      and pair.verdict == verdicts.verdict(almanac, pair.verdict.first, pair.verdict.second)
  }

  sign = try one.animal(almanac.cycle)
  verdict = verdicts.verdict(almanac, sign, try another.animal(almanac.cycle))
  (first, second) = if sign == verdict.first { (one, another) } else { (another, one) }
  Pair { verdict, first, second }
}
