// Someone to read the almanac for, as typed into the form.
import unicode
import ./almanac { Almanac }
import ./animals { Animal }
import ./cycle { Cycle }
import ./tale { Year, parse_year }
import ./verdicts { Verdict }

pub data Person { name: Text = "", year: Text = "" }

pub fn Person.animal(self, cycle: Cycle) -> Animal? { cycle.animal_of(try parse_year(@year)) }

// A name is optional, since an animal and a year will do. A name is never respelled, so to
// begin a heading, pass "The".
pub fn Person.called(self, animal: Animal, article: Str = "the") -> Text {
  name = unicode.trim(@name)
  if name.is_empty() { "{article} {animal.title} of {@year.trim()}" } else { name }
}

pub proof fn a_birth_year_gets_its_animal(cycle: Cycle, person: Person, year: Year) {
  require person.year == "{year}"
  claim person.animal(cycle) == cycle.animal_of(year)
}

// A verdict, and the people who have its first and second animals.
pub data Pair { verdict: Verdict, first: Person, second: Person }

// This is none until both years have been given.
pub fn pair_of(almanac: Almanac, one: Person, another: Person) -> Pair? {
  spec cycle = almanac.cycle
  claim never panics
  claim (result is none) == (one.animal(cycle) is none or another.animal(cycle) is none)

  // Both people are in it, and each has the part that their own animal played.
  claim if result is some(pair) {
    ((pair.first, pair.second) == (one, another) or (pair.first, pair.second) == (another, one))
      and pair.first.animal(cycle) == pair.verdict.first
      and pair.second.animal(cycle) == pair.verdict.second
      and pair.verdict == verdicts.verdict(almanac, pair.verdict.first, pair.verdict.second)
  }

  sign = try one.animal(almanac.cycle)
  verdict = verdicts.verdict(almanac, sign, try another.animal(almanac.cycle))
  (first, second) = if sign == verdict.first { (one, another) } else { (another, one) }
  Pair { verdict, first, second }
}
