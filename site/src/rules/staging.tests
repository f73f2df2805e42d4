// Helpers for tests that set up a race by hand.
import ./almanac { Almanac }
import ./animals { Animal }
import ./chronicle { Chronicle }
import ./events { Act, Deed, Event }

pub fn act(doer: Animal, deed: Deed, other: Animal) -> Event { :act(Act { doer, deed, other }) }

pub fn chronicle_of(events: [Event]) -> Chronicle {
  var chronicle = Chronicle()
  for event in events { chronicle.write(event) }
  chronicle
}

pub fn almanac_of(events: [Event]) -> Almanac { Almanac(chronicle_of(events), 2027) }
