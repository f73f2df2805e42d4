// The moons of every pair in a party.
import ./almanac { Almanac }
import ./party { Guest, Party, most_guests }
import ./person { pair_of }
import ./verdicts

pub type Moons = Int where 1 <= it <= 5

// There's a row and a column for each guest, in the party's order.
pub data Chart { moons: List<List<Moons>> }
  where moons.size <= most_guests and every row in moons { row.size == moons.size }

pub fn Chart.new(almanac: Almanac, party: Party) -> Chart {
  claim result.moons.size == party.guests.size

  claim every i, one in party.guests {
    every j, another in party.guests { result.moons[i][j] == moons_of(almanac, one, another) }
  }

  Chart {
    moons: party.guests.map(one => party.guests.map(another => moons_of(almanac, one, another))),
  }
}

fn moons_of(almanac: Almanac, one: Guest, another: Guest) -> Moons {
  claim never panics

  // They're the moons that "Read for two" gives.
  claim pair_of(almanac, one.person(), another.person()) is some(pair)
    and result == pair.verdict.bond.harmony

  (first, second) = (almanac.cycle.animal_of(one.year), almanac.cycle.animal_of(another.year))
  Moons(verdicts.verdict(almanac, first, second).bond.harmony)
}
