// The moons of every pair in a party.
import ./almanac { Almanac }
import ./party { Party, most_guests }
import ./person { pair_of }
import ./verdicts

pub type Moons = Int where 1 <= it <= 5

// There's a row and a column for each guest, in the party's order.
pub data Chart { moons: List<List<Moons>> }
  where moons.size <= most_guests and every row in moons { row.size == moons.size }

pub fn Chart.new(almanac: Almanac, party: Party) -> Chart {
  claim result.moons.size == party.guests.size

  // They're the moons that "Read for two" gives.
  claim every i, one in party.guests {
    every j, another in party.guests {
      pair_of(almanac, one.person(), another.person()) is some(pair)
        and result.moons[i][j] == pair.verdict.bond.harmony
    }
  }

  animals = party.guests.map(guest => almanac.cycle.animal_of(guest.year))
  Chart {
    moons: animals.map(
      one => animals.map(another => Moons(verdicts.verdict(almanac, one, another).bond.harmony))
    ),
  }
}
