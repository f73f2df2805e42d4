// How two animals get along, and which verses say so.
import ./almanac { Almanac }
import ./animals { Animal }
import ./chronicle { Chronicle }
import ./evidence

// Each comment says what happened between a verdict's `first` and `second`. Harmony is out of five.
pub table Bond   | harmony: u8 {
  // Each helped the other, and neither did a wrong.
  sworn          | 5
  // The first helped the second, and that's all.
  indebted       | 4
  // There was a wrong, but the last deed between them was a kindness by the first.
  mended         | 4
  // There was a kindness, but it ended with the first wronging the second.
  soured         | 2
  // The first wronged the second, and that's all.
  grudge         | 1
  // Each wronged the other, and they never made it up.
  feud           | 1
  // They never met, but a third animal wronged them both.
  fellow_victims | 4
  // They never met, but both wronged a third.
  accomplices    | 3
  // They never met, but the first wronged a third who wronged the second.
  avenged        | 4
  // They never met, but the first wronged a friend of the second.
  at_odds        | 2
  // They never met, but the first was wronged by a friend of the second.
  divided        | 2
  // They never met, but have a friend in common.
  mutual_friend  | 4
  // They share nothing, but the second landed within two places of the first.
  neck_and_neck  | 3
  // They share nothing, and the second landed more than two places after the first.
  distant        | 3
  // They are the same animal.
  mirror         | 3
}

pub data Verdict {
  bond: Bond,
  first: Animal,
  second: Animal,
  third: Animal? = none,
  verses: List<Int>,
}

pub fn Verdict.is_about(self, one: Animal, another: Animal) -> Bool {
  (@first == one and @second == another) or (@first == another and @second == one)
}

// The one, two or three animals that the verdict speaks of.
pub fn Verdict.cast(self) -> List<Animal> {
  Animal.all.filter(animal => animal == @first or animal == @second or animal == @third)
}

pub fn verdict(almanac: Almanac, one: Animal, another: Animal) -> Verdict {
  claim never panics
  claim result.is_about(one, another) and (result.bond == :mirror) == (one == another)
  claim evidence.supports(almanac, result)
  claim evidence.earns(almanac.chronicle.verses, one, another, result.bond.harmony)

  // Putting the pair in the order of landing makes it no matter who asks.
  is_in_order = almanac.cycle.rank_of(one) <= almanac.cycle.rank_of(another)
  (early, late) = if is_in_order { (one, another) } else { (another, one) }
  if early == late {
    return Verdict { bond: :mirror, first: early, second: late, verses: [almanac.landing(early)] }
  }

  by_their_deeds(almanac.chronicle, early, late)
    else by_a_third(almanac.chronicle, early, late)
    else by_their_landings(almanac, early, late)
}

pub proof fn it_is_no_matter_who_asks(almanac: Almanac, one: Animal, another: Animal) {
  claim verdict(almanac, one, another) == verdict(almanac, another, one)
}

// Every pair has a verdict, but this is none unless the two had to do with each other.
fn by_their_deeds(chronicle: Chronicle, one: Animal, another: Animal) -> Verdict? {
  verses = chronicle.dealings(one, another)
  last = try chronicle.act_at(try verses.last())
  (first, second) = (last.giver(), last.receiver())
  was_kind = has_deed(chronicle, first, second, is_betrayal: false)
  was_cruel = has_deed(chronicle, first, second, is_betrayal: true)
  got_kindness = has_deed(chronicle, second, first, is_betrayal: false)
  got_cruelty = has_deed(chronicle, second, first, is_betrayal: true)

  bond: Bond = if last.deed.is_betrayal {
    if got_cruelty { :feud } else if was_kind or got_kindness { :soured } else { :grudge }
  } else {
    if was_cruel or got_cruelty { :mended } else if got_kindness { :sworn } else { :indebted }
  }

  Verdict { bond, first, second, verses }
}

fn has_deed(chronicle: Chronicle, giver: Animal, receiver: Animal, is_betrayal: Bool) -> Bool {
  chronicle.verses.any(
    verse => verse is :act(act)
      and act.giver() == giver
      and act.receiver() == receiver
      and act.deed.is_betrayal == is_betrayal
  )
}

// How an animal was left standing with a third, after the last deed between them.
type Role = friend | victim | culprit

fn role_toward(chronicle: Chronicle, animal: Animal, third: Animal) -> (Role, Int)? {
  claim (result is not none) == evidence.have_met(chronicle.verses, animal, third)

  verse = try chronicle.dealings(animal, third).last()
  act = try chronicle.act_at(verse)
  if not act.deed.is_betrayal { return (:friend, verse) }
  (if act.doer == animal { :culprit } else { :victim }, verse)
}

// The rows that are none here are found with the pair the other way round.
table bond_of_roles(first: Role, second: Role) -> Bond? {
  :victim  | :victim  => :fellow_victims
  :culprit | :culprit => :accomplices
  :culprit | :victim  => :avenged
  :culprit | :friend  => :at_odds
  :victim  | :friend  => :divided
  :friend  | :friend  => :mutual_friend
  _        | _        => none
}

fn through(chronicle: Chronicle, first: Animal, second: Animal, third: Animal) -> Verdict? {
  claim if result is some(found) {
    found.is_about(first, second) and evidence.third_supports(chronicle.verses, found)
  }

  (first_role, first_verse) = try role_toward(chronicle, first, third)
  (second_role, second_verse) = try role_toward(chronicle, second, third)
  bond = try bond_of_roles(first_role, second_role)
  Verdict { bond, first, second, third, verses: [first_verse, second_verse] }
}

fn either_way_through(
  chronicle: Chronicle,
  one: Animal,
  another: Animal,
  third: Animal,
) -> Verdict? {
  spec race = chronicle.verses
  claim (result is not none)
    == (evidence.have_met(race, one, third) and evidence.have_met(race, another, third))

  through(chronicle, one, another, third) else through(chronicle, another, one, third)
}

// Several animals may link the two. The bond that's listed first makes the best story.
fn by_a_third(chronicle: Chronicle, one: Animal, another: Animal) -> Verdict? {
  claim if result is some(found) {
    found.is_about(one, another) and evidence.third_supports(chronicle.verses, found)
  }

  claim (result is none) == not evidence.are_linked(chronicle.verses, one, another)

  Animal.all
    .filter_map(third => either_way_through(chronicle, one, another, third))
    .min_by(found => Int(found.bond))
}

fn by_their_landings(almanac: Almanac, first: Animal, second: Animal) -> Verdict {
  gap = almanac.cycle.rank_of(second) - almanac.cycle.rank_of(first)
  bond: Bond = if gap <= 2 { :neck_and_neck } else { :distant }
  Verdict { bond, first, second, verses: [almanac.landing(first), almanac.landing(second)] }
}
