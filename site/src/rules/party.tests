fn typed(name: Str, year: Str) -> Person { Person { name, year } }

fn three() -> Party {
  var party = Party()
  for (name, year) in [("Ana", "1990"), ("Bo", "1989"), ("Cy", "1994")] {
    party.add(typed(name, year)) catch _ { panic("these three are fine") }
  }

  party
}

fn listed(party: Party) -> Text { party.guests.map(it => "{it.name} {it.year}").join(", ") }

test "a guest is added last, with the name and the year trimmed" {
  var party = three()
  party.add(typed("\u{a0} ana \t", " 2001 "))
  expect listed(party) == "Ana 1990, Bo 1989, Cy 1994, ana 2001"
}

test "each mistake has its own refusal, in adding and in correcting, and changes nothing" {
  (name, year, refusal) = each(
    (" Ana ", "2001", Refusal.name_taken),
    (" \u{3000}", "2001", Refusal.no_name),
    ("Gus", "91", Refusal.bad_year),
    ("Gus", "10000", Refusal.bad_year),
    ("Gus", "", Refusal.bad_year),
    ("abcdefghijklmnopqrstuvwxyzabcde", "2001", Refusal.long_name),
  )

  var party = three(), refusals = List<Refusal>()
  party.add(typed(name, year)) catch e { refusals.push(e) }
  party.correct(three().guests[1], typed(name, year)) catch e { refusals.push(e) }
  expect refusals == [refusal, refusal] and party == three()
}

test "a name may have thirty characters, however each is spelled" {
  letter = each("W", "龍", "🐉", "e\u{301}", "👩‍👩‍👧")
  var party = Party()
  party.add(typed(" {letter.repeat(30)} ", "1990"))
  expect party.guests[0].name == letter.repeat(30)
  expect party.add(typed(letter.repeat(31), "1990")) fails Refusal.long_name
}

test "names are compared as typed, even if they look alike or look blank" {
  names: List<Text> = ["Jos\u{e9}", "Jose\u{301}", "Ana", "Ana\u{200b}", "\u{200b}"]
  var party = Party()
  for name in names { party.add(typed(name, "1990")) }
  expect party.guests.map(guest => guest.name) == names
}

test "a thirteenth guest is refused, but a full party can be corrected" {
  var party = Party()
  for i in 0..12 { party.add(typed("Guest {i}", "1990")) }
  expect party.add(typed("Max", "1990")) fails Refusal.full
  party.correct(copy party.guests[11], typed("Max", "1990"))
  expect party.guests[11].name == "Max"
}

test "a correction keeps the guest's place, and is refused once their name or year has changed" {
  var party = three()
  bo = three().guests[1]
  party.correct(bo, typed("Bo", "2001"))
  expect listed(party) == "Ana 1990, Bo 2001, Cy 1994"
  _ = party.remove("Ana")
  expect party.correct(bo, typed("Bob", "1989")) fails Refusal.gone
  party.correct(Guest { name: "Bo", year: 2001 }, typed("Bob", "1989"))
  expect party.correct(bo, typed("Bo", "1977")) fails Refusal.gone
  expect listed(party) == "Bob 1989, Cy 1994"
}

test "a list of people makes a party only if each of them would be taken" {
  people = three().guests.map(guest => guest.person())
  expect party_of(people) == three()
  expect party_of(people + [typed("Bo ", "2001")]) is none
}

fn take_out(edit party: Party, name: Str) -> Removal {
  party.remove(name) else panic("{name} is a guest")
}

test "removals that are undone latest first give the same party, whoever went first" {
  var party = three(), removals = List<Removal>()
  for _ in 0..3 {
    guest = copy party.guests[each(0..party.guests.size)]
    removals.push(take_out(edit party, guest.name))
  }

  expect party.remove("Ana") is none
  for removal in removals.reversed() { party.bring_back(removal) }
  expect party == three()
}

test "a guest comes back after as many as were before them, or last if there are fewer" {
  (leaving, expected) = each(
    ("Ana", "Bo 1989, Di 1993, Cy 1994, Ed 1988"),
    ("Ana Di", "Bo 1989, Ed 1988, Cy 1994"),
    ("Ana Bo Di", "Ed 1988, Cy 1994"),
    ("Ana Bo Di Ed", "Cy 1994"),
  )

  var party = three()
  cy = take_out(edit party, "Cy")
  party.add(typed("Di", "1993"))
  party.add(typed("Ed", "1988"))
  for name in leaving.split(' ') { _ = party.remove(name) }
  party.bring_back(cy)
  expect listed(party) == expected
}

test "a guest doesn't come back to a full table, or beside another with their name" {
  var party = three()
  bo = take_out(edit party, "Bo")
  for i in 0..10 { party.add(typed("Guest {i}", "1990")) }
  expect party.bring_back(bo) fails Obstacle.full
  party.correct(copy party.guests[11], typed("Bo", "2001"))
  expect party.bring_back(bo) fails Obstacle.name_taken
  _ = party.remove("Ana")
  expect party.bring_back(bo) fails Obstacle.name_taken
  party.correct(copy party.guests[10], typed("bo", "2001"))
  party.bring_back(bo)
  expect party.guests.size == 12 and party.guests[1] == three().guests[1]
}
