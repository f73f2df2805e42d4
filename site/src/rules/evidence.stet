// What has to be in the chronicle before the almanac may say a thing. Only claims use this file.
// It's kept apart from the code that it judges, so that one slip can't change both.
import ./animals { Animal }
import ./chronicle { Chronicle }
import ./events { Deed, Event }
import ./traits { Quality }

spec fn did(event: Event, animal: Animal, deed: Deed) -> Bool {
  event is :act(act) and act.doer == animal and act.deed == deed
}

spec fn received(event: Event, animal: Animal, deed: Deed) -> Bool {
  event is :act(act) and act.other == animal and act.deed == deed
}

spec fn wronged(event: Event, culprit: Animal, victim: Animal) -> Bool {
  event is :act(act)
    and act.deed is :abandon | :ditch | :spring
    and act.doer == culprit
    and act.other == victim
}

spec fn helped(event: Event, helper: Animal, friend: Animal) -> Bool {
  :act(act) = event else return false
  match act.deed {
    :ride => act.other == helper and act.doer == friend
    :carry | :rescue | :push | :thank => act.doer == helper and act.other == friend
    else => false
  }
}

// Whether this verse is grounds for giving the animal this quality.
pub spec fn shows(chronicle: Chronicle, verse: Int, animal: Animal, quality: Quality) -> Bool {
  event = chronicle.verses.get(verse) else return false
  earlier = chronicle.verses[..verse]
  other = if event is :act(act) { act.other } else { animal }
  was_helped = earlier.any(it => helped(it, other, animal))
  was_wronged = earlier.any(it => wronged(it, other, animal))

  match quality {
    :loyal => helped(event, animal, other) and was_helped
    :forgiving => helped(event, animal, other) and was_wronged
    :faithless => wronged(event, animal, other) and was_helped
    :vengeful => wronged(event, animal, other) and was_wronged
    :resourceful => did(event, animal, :ride)
    :generous => did(event, animal, :carry)
    :brave => did(event, animal, :rescue)
    :encouraging => did(event, animal, :push)
    :gracious => did(event, animal, :thank)
    :driven => did(event, animal, :abandon)
    :ruthless => did(event, animal, :ditch)
    :cunning => did(event, animal, :spring)
    :dependable => received(event, animal, :ride)
    :trusting => received(event, animal, :carry)
    :lucky => received(event, animal, :rescue)
    :beloved => received(event, animal, :push)
    :respected => received(event, animal, :thank)
    :guarded => received(event, animal, :abandon)
    :wary => received(event, animal, :ditch) or received(event, animal, :spring)
    :steady => event == :keep_on(animal)
    :stubborn => event == :struggle(animal)
    :triumphant => event == :land(animal, 0)
    :eager => event is :land(it, 1..=3) and it == animal
    :moderate => event is :land(it, 4..=7) and it == animal
    :unhurried => event is :land(it, 8..=10) and it == animal
    :serene => event == :land(animal, 11)
  }
}
