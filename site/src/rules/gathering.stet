// What a race makes of a whole party.
import ./almanac { Almanac }
import ./animals { Animal }
import ./evidence
import ./party { Guest, Party }
import ./traits { Trait }

// What the almanac says of one guest.
pub data Sketch { guest: Guest, animal: Animal, known_for: Trait }

// Whether this is the strongest trait of the character that no earlier guest got, or its strongest
// if none is left.
spec fn is_freshest(found: Trait, character: [Trait], earlier: [Sketch]) -> Bool {
  if every it in character { was_given(it, earlier) } { return character.first() == found }
  any rank in 0..character.size {
    character[rank] == found
      and not was_given(found, earlier)
      and every stronger in 0..rank { was_given(character[stronger], earlier) }
  }
}

spec fn was_given(found: Trait, earlier: [Sketch]) -> Bool {
  any sketch in earlier { sketch.known_for.quality == found.quality }
}

// One for each guest, in the party's order.
pub fn sketches(almanac: Almanac, party: Party) -> List<Sketch> {
  claim result.size == party.guests.size
  claim every place, sketch in result {
    sketch.guest == party.guests[place]
      and sketch.animal == sketch.guest.person().animal(almanac.cycle)
      and is_freshest(sketch.known_for, traits.character(almanac, sketch.animal), result[..place])
  }

  // Nobody is given a trait that their animal didn't earn.
  claim every sketch in result {
    not sketch.known_for.verses.is_empty() and every verse in sketch.known_for.verses {
      evidence.shows(almanac.chronicle, verse, sketch.animal, sketch.known_for.quality)
    }
  }

  var found = List<Sketch>()
  for at, guest in party.guests {
    invariant found.size == at
    invariant every place, sketch in found {
      sketch.guest == party.guests[place]
        and sketch.animal == almanac.cycle.animal_of(sketch.guest.year)
        and is_freshest(sketch.known_for, traits.character(almanac, sketch.animal), found[..place])
    }

    animal = almanac.cycle.animal_of(guest.year)
    known_for = freshest(traits.character(almanac, animal), found)
    found.push(Sketch { guest, animal, known_for })
  }

  found
}

fn freshest(character: [Trait], earlier: [Sketch]) -> Trait {
  require not character.is_empty()
  claim is_freshest(result, character, earlier) and character.has(result)

  character.first_where(it => earlier.all(sketch => sketch.known_for.quality != it.quality))
    else character[0]
}

// Two guests who sit side by side, and the moons between them.
pub data Neighbors { one: Guest, another: Guest, moons: Int }

// Each seat with the next, clockwise, and the last with the first. `moons` is in that order too.
pub fn neighbors(seated: [Sketch], moons: [Int]) -> List<Neighbors> {
  require moons.size == seated.size

  List.filled_by(seated.size, seat => {
    next = (seat + 1) % seated.size
    Neighbors { one: seated[seat].guest, another: seated[next].guest, moons: moons[seat] }
  })
}
