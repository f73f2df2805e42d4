test "a tale comes back from its code" (tale: Tale) { expect Tale.parse(tale.code()) == tale }

test "a code that's been damaged isn't read" {
  code = each(
    "",
    "2027-otter",
    "27-otter-1",
    "2027-cat-1",
    "2027-otter-4294967296",
    "2027-otter-1-",
    "2027-otter-1-ride",
    "2027-otter-1-bite.elk",
  )
  expect Tale.parse(code) is none
}

test "a race's own year isn't a birth year, so a link that pads it still opens" {
  expect Tale.parse("02027-otter-1") == Tale { year: 2027, hero: :otter, seed: 1 }
}

fn can_be_run(code: Str) -> Bool { Tale.parse(code)?.race() is not none }

test "a link can't overload a back, or go on past the far bank" {
  expect can_be_run("2027-bear-1-swim-swim-swim-swim-swim-swim")
  expect not can_be_run("2027-bear-1-swim-swim-swim-swim-swim-swim-swim")
  expect not can_be_run("2027-bear-1-ride.mouse")
}

test "a tale is finished just when its race is over" (hero: Animal, seed: u32, picks: [u8; 6]) {
  var tale = Tale { year: 2027, hero, seed }, race = Race(hero, seed)
  for pick in picks {
    expect not tale.is_finished() and not race.is_over
    moves = race.moves()
    move = moves[Int(pick) % moves.size]
    tale.moves.push(move)
    race.play(move)
  }

  expect tale.is_finished() and race.is_over
}
