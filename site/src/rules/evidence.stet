// What has to be in the chronicle before the almanac may say a thing. Only claims use this file.
// It's kept apart from the code that it judges, so that one slip can't change both.
import ./almanac { Almanac }
import ./animals { Animal }
import ./chronicle { Chronicle }
import ./events { Deed, Event }
import ./threads { Thread }
import ./traits { Quality }
import ./verdicts { Verdict }

spec fn did(event: Event, animal: Animal, deed: Deed) -> Bool {
  event is :act(act) and act.doer == animal and act.deed == deed
}

spec fn received(event: Event, animal: Animal, deed: Deed) -> Bool {
  event is :act(act) and act.other == animal and act.deed == deed
}

spec fn wronged(event: Event, culprit: Animal, victim: Animal) -> Bool {
  event is :act(act)
    and act.deed is :abandon | :ditch | :spring
    and act.doer == culprit
    and act.other == victim
}

spec fn helped(event: Event, helper: Animal, friend: Animal) -> Bool {
  :act(act) = event else return false
  match act.deed {
    :ride => act.other == helper and act.doer == friend
    :carry | :rescue | :push | :thank => act.doer == helper and act.other == friend
    else => false
  }
}

// Whether `giver` had done `receiver` a kindness before verse `end`, and no wrong since.
spec fn kindness_stands(race: [Event], end: Int, giver: Animal, receiver: Animal) -> Bool {
  any i in 0..end {
    helped(race[i], giver, receiver)
      and every later in i + 1..end { not wronged(race[later], giver, receiver) }
  }
}

// Whether `giver` had done `receiver` a wrong before verse `end`, and no kindness since.
spec fn wrong_stands(race: [Event], end: Int, giver: Animal, receiver: Animal) -> Bool {
  any i in 0..end {
    wronged(race[i], giver, receiver)
      and every later in i + 1..end { not helped(race[later], giver, receiver) }
  }
}

// Whether, as things now stand, the last thing that `other` did to the animal was a wrong.
pub spec fn resents(race: [Event], animal: Animal, other: Animal) -> Bool {
  wrong_stands(race, race.size, other, animal)
}

// The same, for a kindness.
pub spec fn owes(race: [Event], animal: Animal, other: Animal) -> Bool {
  kindness_stands(race, race.size, other, animal)
}

pub spec fn betrayals_by(race: [Event], animal: Animal) -> Int {
  race.count(
    event => did(event, animal, :abandon)
      or did(event, animal, :ditch)
      or did(event, animal, :spring)
  )
}

// Whether this verse gives the animal this quality. A verse gives an animal one at most, so a
// rescue that repays a kindness is loyal and isn't also brave.
pub spec fn shows(chronicle: Chronicle, verse: Int, animal: Animal, quality: Quality) -> Bool {
  event = chronicle.verses.get(verse) else return false
  other = if event is :act(act) { act.other } else { animal }
  is_grateful = kindness_stands(chronicle.verses, verse, other, animal)
  is_bitter = wrong_stands(chronicle.verses, verse, other, animal)
  is_unprompted = not is_grateful and not is_bitter
  is_favor = did(event, animal, :carry) or did(event, animal, :rescue) or did(event, animal, :push)

  match quality {
    :loyal => is_favor and is_grateful
    :forgiving => is_favor and is_bitter
    :faithless => (did(event, animal, :abandon) or did(event, animal, :ditch)) and is_grateful
    :vengeful => wronged(event, animal, other) and is_bitter
    :resourceful => did(event, animal, :ride)
    :generous => did(event, animal, :carry) and is_unprompted
    :brave => did(event, animal, :rescue) and is_unprompted
    :encouraging => did(event, animal, :push) and is_unprompted
    :gracious => did(event, animal, :thank)
    :driven => did(event, animal, :abandon) and is_unprompted
    :ruthless => did(event, animal, :ditch) and is_unprompted
    // Every rider owes its carrier, so springing off isn't counted as faithless.
    :cunning => did(event, animal, :spring) and not is_bitter
    :dependable => received(event, animal, :ride)
    :trusting => received(event, animal, :carry)
    :lucky => received(event, animal, :rescue)
    :beloved => received(event, animal, :push)
    :respected => received(event, animal, :thank)
    :guarded => received(event, animal, :abandon)
    :wary => received(event, animal, :ditch) or received(event, animal, :spring)
    :steady => event == :keep_on(animal)
    :stubborn => event == :struggle(animal)
    :triumphant => event == :land(animal, 0)
    :eager => event is :land(it, 1..=3) and it == animal
    :moderate => event is :land(it, 4..=7) and it == animal
    :unhurried => event is :land(it, 8..=10) and it == animal
    :serene => event == :land(animal, 11)
  }
}

// Whether the deed in `verse` answers the one in `cause`, which is the last thing that the other
// animal had done to its doer.
pub spec fn answers(race: [Event], verse: Int, cause: Int) -> Bool {
  if not (0 <= cause < verse < race.size) { return false }
  :act(act) = race[verse] else return false
  every i in cause..verse {
    (i == cause) == (helped(race[i], act.other, act.doer) or wronged(race[i], act.other, act.doer))
  }
}

pub spec fn is_an_answer(quality: Quality) -> Bool {
  quality is :loyal | :forgiving | :faithless | :vengeful
}

// Whether only the player could have chosen this. That includes the hero's being taken aboard.
pub spec fn is_players_choice(event: Event, hero: Animal) -> Bool {
  event == :keep_on(hero)
    or (event is :act(act) and act.doer == hero)
    or received(event, hero, :carry)
}

// Whether `later` is `earlier` with more verses, none of which is a landing or the player's choice.
pub spec fn goes_on_by_itself(earlier: [Event], later: [Event], hero: Animal) -> Bool {
  earlier.size <= later.size and every i, event in later {
    if i < earlier.size {
      event == earlier[i]
    } else {
      not is_players_choice(event, hero) and event is not :land(_, _)
    }
  }
}

// Whether the animal did this deed, or had it done to it.
pub spec fn took_part(event: Event, animal: Animal) -> Bool {
  event is :act(act) and (act.doer == animal or act.other == animal)
}

spec fn met(event: Event, one: Animal, another: Animal) -> Bool {
  were_kind(event, one, another) or wronged(event, one, another) or wronged(event, another, one)
}

spec fn were_kind(event: Event, one: Animal, another: Animal) -> Bool {
  helped(event, one, another) or helped(event, another, one)
}

// Whether the verdict cites real verses, and the race bears out what it says.
pub spec fn supports(almanac: Almanac, verdict: Verdict) -> Bool {
  race = almanac.chronicle.verses
  if verdict.verses.is_empty() or not verdict.verses.all(i => 0 <= i < race.size) { return false }

  (first, second) = (verdict.first, verdict.second)
  are_strangers = not have_met(race, first, second)
  match verdict.bond {
    :sworn | :indebted | :mended | :soured | :grudge | :feud =>
      verdict.third is none and deeds_support(race, verdict)
    :neck_and_neck | :distant => verdict.third is none
      and are_strangers
      and not are_linked(race, first, second)
      and landings_support(race, verdict)
    :mirror => verdict.third is none
      and first == second
      and verdict.verses is [only]
      and race[only] is :land(it, _)
      and it == first
    else => are_strangers and third_supports(race, verdict)
  }
}

pub spec fn have_met(race: [Event], one: Animal, another: Animal) -> Bool {
  race.any(event => met(event, one, another))
}

// Whether there's an animal that both of these had to do with.
pub spec fn are_linked(race: [Event], one: Animal, another: Animal) -> Bool {
  any third: Animal {
    have_met(race, one, third) and have_met(race, another, third)
  }
}

// A verdict on two who met cites every deed between them and nothing else, so it can't flatter
// them by leaving one out.
spec fn deeds_support(race: [Event], verdict: Verdict) -> Bool {
  (first, second) = (verdict.first, verdict.second)
  last = race[verdict.verses[verdict.verses.size - 1]]
  cites_all = every i in 0..race.size { verdict.verses.has(i) == met(race[i], first, second) }
  ends_with_last = every i in verdict.verses { i <= verdict.verses[verdict.verses.size - 1] }
  any_kindness = race.any(event => were_kind(event, first, second))
  wronged_back = race.any(event => wronged(event, second, first))
  any_wrong = wronged_back or race.any(event => wronged(event, first, second))
  helped_back = race.any(event => helped(event, second, first))

  cites_all and ends_with_last and match verdict.bond {
    :sworn => helped(last, first, second) and helped_back and not any_wrong
    :indebted => helped(last, first, second) and not helped_back and not any_wrong
    :mended => helped(last, first, second) and any_wrong
    :soured => wronged(last, first, second) and any_kindness and not wronged_back
    :grudge => wronged(last, first, second) and not any_kindness and not wronged_back
    :feud => wronged(last, first, second) and wronged_back
    else => false
  }
}

spec fn is_last_word(race: [Event], verse: Int, one: Animal, another: Animal) -> Bool {
  every later in verse + 1..race.size { not met(race[later], one, another) }
}

// Whether the last deed between these two was a betrayal.
pub spec fn parted_badly(race: [Event], one: Animal, another: Animal) -> Bool {
  any i in 0..race.size {
    (wronged(race[i], one, another) or wronged(race[i], another, one))
      and is_last_word(race, i, one, another)
  }
}

// Whether the wheel may draw this thread.
pub spec fn bears_out(race: [Event], thread: Thread) -> Bool {
  have_met(race, thread.giver, thread.receiver)
    and thread.is_bitter == parted_badly(race, thread.giver, thread.receiver)
}

// Whether the race bears out this many moons, out of five, for these two.
pub spec fn earns(race: [Event], one: Animal, another: Animal, moons: Int) -> Bool {
  is_spotless = not race.any(event => wronged(event, one, another) or wronged(event, another, one))
  is_mutual = race.any(event => helped(event, one, another))
    and race.any(event => helped(event, another, one))

  if not have_met(race, one, another) {
    2 <= moons <= 4
  } else if parted_badly(race, one, another) {
    1 <= moons <= 2
  } else if is_spotless and is_mutual {
    moons == 5
  } else {
    moons == 4
  }
}

pub spec fn third_supports(race: [Event], verdict: Verdict) -> Bool {
  third = verdict.third else return false
  [i, j] = verdict.verses else return false
  if not (0 <= i < race.size and 0 <= j < race.size) { return false }
  (first, second) = (verdict.first, verdict.second)

  // Nobody is called a friend for a kindness that a later betrayal undid.
  is_current = is_last_word(race, i, first, third) and is_last_word(race, j, second, third)
  is_current and match verdict.bond {
    :fellow_victims => wronged(race[i], third, first) and wronged(race[j], third, second)
    :accomplices => wronged(race[i], first, third) and wronged(race[j], second, third)
    :avenged => wronged(race[i], first, third) and wronged(race[j], third, second)
    :at_odds => wronged(race[i], first, third) and were_kind(race[j], second, third)
    :divided => wronged(race[i], third, first) and were_kind(race[j], second, third)
    :mutual_friend => were_kind(race[i], first, third) and were_kind(race[j], second, third)
    else => false
  }
}

spec fn landings_support(race: [Event], verdict: Verdict) -> Bool {
  [i, j] = verdict.verses else return false
  (:land(first, early), :land(second, late)) = (race[i], race[j]) else return false
  are_close = late - early <= 2
  (first, second) == (verdict.first, verdict.second)
    and early < late
    and are_close == (verdict.bond == :neck_and_neck)
}
