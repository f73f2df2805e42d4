// Helpers for tests that set up a race by hand.
import random
import ./almanac { Almanac }
import ./animals { Animal }
import ./chronicle { Chronicle }
import ./events { Act, Deed, Event }
import ./race { Race }

pub fn act(doer: Animal, deed: Deed, other: Animal) -> Event { :act(Act { doer, deed, other }) }

// One animal finds another in a snag, and rescues or abandons it. This takes three verses, or two
// for a rescue, and the deed is the second.
pub fn finds(doer: Animal, deed: Deed, other: Animal) -> List<Event> {
  var events: List<Event> = [:snag(other), act(doer, deed, other)]
  if deed == :abandon { events.push(:struggle(other)) }
  events
}

pub fn chronicle_of(events: [Event]) -> Chronicle {
  var chronicle = Chronicle()
  for event in events { chronicle.write(event) }
  chronicle
}

pub fn almanac_of(events: [Event]) -> Almanac { Almanac(chronicle_of(events), 2027) }

// A whole race, in which the seed also picks the hero's moves.
pub fn random_race(hero: Animal, seed: Int) -> Race {
  var race = Race(hero, seed), luck = random.new(seed)
  while not race.is_over {
    race.play(luck.choice(race.moves()) else panic("the hero can always keep on"))
  }

  race
}
