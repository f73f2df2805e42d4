// Everything that can happen in a race.
import ./animals { Animal }
import ./stretches { Stretch }

// What one animal can do to another.
pub table Deed | is_betrayal: Bool {
  // Climb on its back.
  ride         | false
  // Take it on your back.
  carry        | false
  // Turn aside to free it from a snag.
  rescue       | false
  // Give it a push forward.
  push         | false
  // Get off its back, with thanks.
  thank        | false
  // Leave it in a snag, and take its current.
  abandon      | true
  // Throw it off your back.
  ditch        | true
  // Leap off its head, which pushes it under.
  spring       | true
}

pub data Act { doer: Animal, deed: Deed, other: Animal }

pub type Event =
  | enter(Stretch)
  | snag(Animal)
  | act(Act)
  | keep_on(Animal)
  | struggle(Animal)
  | swim
  | land(animal: Animal, rank: Int)

pub fn Act.is_between(self, one: Animal, another: Animal) -> Bool {
  (@doer == one and @other == another) or (@doer == another and @other == one)
}

// The one who did the kindness or the wrong. A ride is the carrier's kindness, whoever asked.
pub fn Act.giver(self) -> Animal {
  if @deed == :ride { @other } else { @doer }
}

pub fn Act.receiver(self) -> Animal {
  if @deed == :ride { @doer } else { @other }
}

pub fn Event.names(self, animal: Animal) -> Bool {
  match self {
    :act(act) => act.doer == animal or act.other == animal
    :snag(it) | :keep_on(it) | :struggle(it) | :land(it, _) => it == animal
    :enter(_) | :swim => false
  }
}
