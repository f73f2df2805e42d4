// What the eleven animals that you don't guide feel like doing.
import ./animals { Animal }
import ./chronicle { Chronicle, Feeling }
import ./events { Act, Deed }
import ./evidence
import ./river { River }

// Natures are dealt afresh for each race, so the Fox is not always the sly one.
pub type Nature = kind | plain | sly

// How strongly an animal is drawn to an act, as a weight to draw lots by. Zero is never.
pub fn urge(chronicle: Chronicle, act: Act, nature: Nature) -> Int {
  spec race = chronicle.verses
  claim result >= 0 and (result == 0 or chronicle.river().allows(:act(act)))

  // No rival begins a ride if either of the two is bitter toward the other.
  claim if result > 0 and act.deed is :ride | :carry {
    not evidence.resents(race, act.doer, act.other)
      and not evidence.resents(race, act.other, act.doer)
  }

  claim if result > 0 and act.deed == :rescue and evidence.betrayals_by(race, act.other) >= 2 {
    evidence.owes(race, act.doer, act.other)
  }

  // A friend that's able to help always wants to.
  claim if act.deed == :rescue
      and chronicle.river().allows(:act(act))
      and evidence.owes(race, act.doer, act.other) {
    result > 0
  }

  river = chronicle.river()
  if not river.allows(:act(act)) or is_refused(chronicle, act) { return 0 }
  if not makes_sense(river, act) { return 0 }

  feeling = chronicle.feeling(act.doer, act.other)
  if act.deed == :rescue and feeling != :grateful and is_notorious(chronicle, act.other) {
    return 0
  }

  temptation(act.deed, feeling, nature)
}

// Word gets round. After two betrayals, a rival will rescue an animal only if it's a friend.
pub fn is_notorious(chronicle: Chronicle, animal: Animal) -> Bool {
  chronicle.verses.count(
    verse => verse is :act(act) and act.doer == animal and act.deed.is_betrayal
  ) >= 2
}

// Nobody accepts a ride, or a rider, from an animal that it's bitter toward. This asks only the
// one who is approached, so the player can still go to an animal that betrayed the hero.
pub fn is_refused(chronicle: Chronicle, act: Act) -> Bool {
  act.deed is :ride | :carry and chronicle.feeling(act.other, act.doer) == :bitter
}

// A lift has to be quicker than swimming, and a rider stays aboard while it is.
fn makes_sense(river: River, act: Act) -> Bool {
  match act.deed {
    :ride =>
      not river.is_riding(act.doer) and prospect(river, act.other) > prospect(river, act.doer) + 1
    :carry => prospect(river, act.doer) > prospect(river, act.other) + 1
    :thank => act.doer.pace(river.stretch) >= river.pace(act.other)
    else => true
  }
}

fn prospect(river: River, animal: Animal) -> Int { river.distance(animal) + river.pace(animal) }

// Most moments offer dozens of rides and only a few rescues, so a ride's weight is small.
table temptation(deed: Deed, feeling: Feeling, nature: Nature) -> Int {
  :abandon or :ditch or :spring | :bitter   | _      => 240
  _                             | :bitter   | _      => 0
  :rescue                       | :grateful | _      => 300
  :rescue                       | _         | :kind  => 24
  :rescue                       | _         | :plain => 8
  :abandon                      | :grateful | _      => 0
  :abandon                      | _         | :sly   => 24
  :abandon                      | _         | :plain => 3
  :ditch or :spring             | _         | :sly   => 200
  :ditch or :spring             | _         | :plain => 30
  :thank                        | _         | :sly   => 0
  :thank                        | _         | _      => 120
  :push or :carry               | :grateful | :sly   => 10
  :push or :carry               | :grateful | _      => 90
  :carry                        | _         | :kind  => 6
  :ride                         | _         | _      => 14
  _                             | _         | _      => 0
}
