// The little that's needed to run a race again, in a form that fits in a link.
import ./animals { Animal }
import ./events { Deed }
import ./race { Move, Race }
import ./stretches { Stretch }

pub type Year = Int where 1000 <= it <= 9999

pub data Tale { year: Year, hero: Animal, seed: u32, moves: List<Move> = [] }

// A code looks like "2027-otter-48213-ride.elk-swim".
pub fn Tale.code(self) -> Text {
  var code = "{@year}-{@hero.name}-{@seed}"
  for move in @moves { code.add("-{move_code(move)}") }
  code
}

fn move_code(move: Move) -> Text {
  match move {
    :keep_on => "swim"
    :act(deed, other) => "{deed.name}.{other.name}"
  }
}

// An old link has to go on opening, so unlike a birth year, a race's year may have zeros before it.
// Nobody types it, and the page never writes it that way.
pub fn Tale.parse(code: Str) -> Tale? {
  parts = code.split('-').list()
  [year, hero, seed, ..] = parts else return none
  var moves = List<Move>()
  for part in parts[3..] { moves.push(try parse_move(part)) }

  Tale {
    year: try Year.of(try year.trim().parse_digits(10)),
    hero: try Animal.from_name(hero),
    seed: try u32.of(try seed.parse_digits(10)),
    moves,
  }
}

fn parse_move(code: Str) -> Move? {
  if code == "swim" { return :keep_on }
  (deed, other) = code.cut('.')
  :act(try Deed.from_name(deed), try Animal.from_name(try other))
}

// There's one move to a stretch, so this needn't run the race.
pub fn Tale.is_finished(self) -> Bool { @moves.size == Stretch.all.size }

// This is none if a move couldn't have been made, as in a link that was edited by hand.
pub fn Tale.race(self) -> Race? {
  var race = Race(@hero, @seed)
  for move in @moves {
    if not race.allows(move) { return none }
    race.play(move)
  }

  race
}
