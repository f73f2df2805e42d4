// The friends whom every race is read for.
import json { Json }
import unicode
import ./person { Person, parse_birth_year }
import ./tale { Year }

pub const most_guests = 12
pub const longest_name = 30

pub data Guest { name: Text, year: Year }
pub Guest is Json

// The guest as they would be typed into a form.
pub fn Guest.person(self) -> Person {
  claim result.name == @name and parse_birth_year(result.year) == @year

  Person { name: @name, year: "{@year}" }
}

pub type Refusal = full | no_name | long_name | name_taken | bad_year | gone

// The guests are in the order that they were added.
pub type Party { pub readonly guests: List<Guest> = [] }
  claim @guests.size <= most_guests
  claim every guest in @guests {
    not guest.name.is_empty() and unicode.grapheme_count(guest.name) <= longest_name
  }
  // allow(slow-guard): the first claim stops a list of more than twelve.
  claim every i in 0..@guests.size {
    every j in 0..i { @guests[i].name != @guests[j].name }
  }

pub Party is Json

pub fn Party.new() -> Party {
  claim result.guests.is_empty()

  Party {}
}

spec fn is_well_typed(typed: Person) -> Bool {
  name = unicode.trim(typed.name)
  not name.is_empty()
    and unicode.grapheme_count(name) <= 30
    and parse_birth_year(typed.year) is not none
}

spec fn is_as_typed(guest: Guest, typed: Person) -> Bool {
  guest.name == unicode.trim(typed.name) and guest.year == parse_birth_year(typed.year)
}

fn guest_from(typed: Person) -> Guest fails Refusal {
  name = unicode.trim(typed.name)
  if name.is_empty() { fail Refusal.no_name }
  if unicode.grapheme_count(name) > longest_name { fail Refusal.long_name }
  Guest { name, year: parse_birth_year(typed.year) else fail Refusal.bad_year }
}

pub fn Party.add(edit self, typed: Person) fails Refusal {
  spec earlier = old @guests
  spec is_new = every guest in earlier { guest.name != unicode.trim(typed.name) }
  claim succeeds == (earlier.size < 12 and is_well_typed(typed) and is_new)
  claim if fails { @guests == earlier }
  claim if succeeds {
    @guests.size == earlier.size + 1
      and @guests[..earlier.size] == earlier
      and is_as_typed(@guests[earlier.size], typed)
  }

  if @guests.size == most_guests { fail Refusal.full }
  guest = guest_from(typed)
  if @guests.any(other => other.name == guest.name) { fail Refusal.name_taken }
  @guests.push(guest)
}

// `seen` is the guest as the form first showed them. Another tab may have changed them since then,
// or given their name to somebody else, so they're looked for by both name and year.
pub fn Party.correct(edit self, seen: Guest, typed: Person) fails Refusal {
  spec earlier = old @guests
  spec is_free = every guest in earlier { guest == seen or guest.name != unicode.trim(typed.name) }
  claim succeeds == (earlier.has(seen) and is_well_typed(typed) and is_free)
  claim if fails { @guests == earlier }
  claim @guests.size == earlier.size
  claim every place, was in earlier {
    if succeeds and was == seen { is_as_typed(@guests[place], typed) }
  }

  // Nobody is changed whose name or year differs from what the form opened with.
  claim every place, was in earlier { was == seen or @guests[place] == was }

  place = @guests.find(seen) else fail Refusal.gone
  guest = guest_from(typed)
  if guest.name != seen.name and @guests.any(other => other.name == guest.name) {
    fail Refusal.name_taken
  }

  @guests[place] = guest
}

// A guest as they were when they were removed, and how many guests were before them.
pub type Removal { pub readonly guest: Guest, pub readonly place: Size }
  claim not @guest.name.is_empty() and unicode.grapheme_count(@guest.name) <= longest_name

// This is none if nobody has that name, as when another tab has removed them already.
pub fn Party.remove(edit self, name: Str) -> Removal? {
  spec earlier = old @guests
  claim @guests == earlier.filter(guest => guest.name != name)
  claim (result is none) == every guest in earlier { guest.name != name }

  // So bringing them straight back gives the very same party.
  claim if result is some(removal) {
    removal.guest.name == name
      and removal.place <= @guests.size
      and earlier == @guests[..removal.place] + [removal.guest] + @guests[removal.place..]
  }

  place = try @guests.find_where(guest => guest.name == name)
  removal = Removal { guest: @guests[place], place }
  @guests.retain(guest => guest.name != name)
  removal
}

// Why a removed guest can't come back.
pub type Obstacle = name_taken | full

// The party may have changed in any way since the removal.
pub fn Party.bring_back(edit self, removal: Removal) fails Obstacle {
  spec earlier = old @guests
  spec is_new = every guest in earlier { guest.name != removal.guest.name }
  spec place_now = if earlier.size < removal.place { earlier.size } else { removal.place }
  claim succeeds == (earlier.size < 12 and is_new)
  claim if fails { @guests == earlier }
  claim if succeeds {
    @guests == earlier[..place_now] + [removal.guest] + earlier[place_now..]
  }

  // Nobody else is changed, lost or put out of order.
  claim if succeeds {
    @guests.filter(guest => guest.name != removal.guest.name) == earlier
  }

  if @guests.any(other => other.name == removal.guest.name) { fail Obstacle.name_taken }
  if @guests.size == most_guests { fail Obstacle.full }
  @guests.insert(min(removal.place, @guests.size), removal.guest)
}

// The party that typing these people in turn would make. It's none if any would be refused.
pub fn party_of(people: [Person]) -> Party? {
  spec are_distinct = every i in 0..people.size {
    every j in 0..i { unicode.trim(people[i].name) != unicode.trim(people[j].name) }
  }

  claim (result is not none)
    == (people.size <= 12 and are_distinct and every typed in people { is_well_typed(typed) })
  claim if result is some(party) {
    party.guests.size == people.size
      and every place, typed in people { is_as_typed(party.guests[place], typed) }
  }

  var party = Party()
  for typed in people {
    party.add(typed) catch _ { return none }
  }

  party
}
