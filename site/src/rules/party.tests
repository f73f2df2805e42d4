fn typed(name: Str, year: Str) -> Person { Person { name, year } }

fn three() -> Party {
  var party = Party()
  for (name, year) in [("Ana", "1990"), ("Bo", "1989"), ("Cy", "1994")] {
    party.add(typed(name, year)) catch _ { panic("these three are fine") }
  }

  party
}

fn listed(party: Party) -> Text { party.guests.map(it => "{it.name} {it.year}").join(", ") }

test "a guest is added last, with the name and the year trimmed" {
  var party = three()
  party.add(typed("\u{a0} ana \t", " 2001 "))
  expect listed(party) == "Ana 1990, Bo 1989, Cy 1994, ana 2001"
}

test "each mistake has its own refusal, in adding and in correcting, and changes nothing" {
  (name, year, refusal) = each(
    (" Ana ", "2001", Refusal.name_taken),
    (" \u{3000}", "2001", Refusal.no_name),
    ("Gus", "91", Refusal.bad_year),
    ("Gus", "10000", Refusal.bad_year),
    ("Gus", "", Refusal.bad_year),
    ("abcdefghijklmnopqrstuvwxyzabcde", "2001", Refusal.long_name),
  )

  var party = three(), refusals = List<Refusal>()
  party.add(typed(name, year)) catch e { refusals.push(e) }
  party.correct(three().guests[1], typed(name, year)) catch e { refusals.push(e) }
  expect refusals == [refusal, refusal] and party == three()
}

test "a name may have thirty characters, however each is spelled" {
  letter = each("W", "龍", "🐉", "e\u{301}", "👩‍👩‍👧")
  var party = Party()
  party.add(typed(" {letter.repeat(30)} ", "1990"))
  expect party.guests[0].name == letter.repeat(30)
  expect party.add(typed(letter.repeat(31), "1990")) fails Refusal.long_name
}

test "a thirteenth guest is refused, but a full party can be corrected" {
  var party = Party()
  for i in 0..12 { party.add(typed("Guest {i}", "1990")) }
  expect party.add(typed("Max", "1990")) fails Refusal.full
  party.correct(copy party.guests[11], typed("Max", "1990"))
  expect party.guests[11].name == "Max"
}

test "a correction keeps the guest's place, and what was changed elsewhere meanwhile" {
  var party = three()
  bo = three().guests[1]
  party.correct(bo, typed("Bo", "2001"))
  expect listed(party) == "Ana 1990, Bo 2001, Cy 1994"
  party.remove("Ana")
  party.correct(bo, typed("Bob", "1989"))
  expect listed(party) == "Bob 2001, Cy 1994"
  expect party.correct(bo, typed("Bo", "1977")) fails Refusal.gone
}

test "a list of people makes a party only if each of them would be taken" {
  people = three().guests.map(guest => guest.person())
  expect party_of(people) == three()
  expect party_of(people + [typed("Bo ", "2001")]) is none
}
