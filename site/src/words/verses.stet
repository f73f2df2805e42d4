// The chronicle in words.
import ../rules/animals { Animal }
import ../rules/chronicle { Chronicle }
import ../rules/events { Act, Event }
import ../rules/river { River }
import ../rules/stretches { Stretch }

const numerals = ["I", "II", "III", "IV", "V", "VI"]

table arrival(stretch: Stretch) -> Str {
  :shallows  => "At dusk the Moon gave the word, and twelve animals waded into the Shallows."
  :reeds     => "The light failed as they came in among the Reeds."
  :rapids    => "They heard the Rapids long before they saw them."
  :fog       => "At midnight the Fog came down, and nobody could be sure who was watching."
  :whirlpool => "In the darkest hour, the river began to turn. This was the Whirlpool."
  :lilies    => "The sky paled over the Lilies, and there at last was the far bank."
}

// How an animal is caught in each stretch, and what it then has to be got out of.
table mishap(stretch: Stretch) -> Str {
  :shallows  => "sank to the chin in black mud"
  :reeds     => "blundered into an old eel net"
  :rapids    => "was swept in among the rocks"
  :fog       => "strayed into a raft of driftwood"
  :whirlpool => "was dragged into the spin"
  :lilies    => "got wound up in the lily stems"
}

pub table hazard(stretch: Stretch) -> Str {
  :shallows  => "the mud"
  :reeds     => "the net"
  :rapids    => "the rocks"
  :fog       => "the driftwood"
  :whirlpool => "the spin"
  :lilies    => "the stems"
}

pub fn ordinal(rank: Int) -> Text {
  match rank {
    0 => "1st"
    1 => "2nd"
    2 => "3rd"
    else => "{rank + 1}th"
  }
}

pub fn text(chronicle: Chronicle, verse: Int) -> Text {
  river = chronicle.rivers[verse + 1]
  match chronicle.verses[verse] {
    :enter(stretch) => arrival(stretch)
    :snag(animal) => "The {animal.title} {mishap(river.stretch)}."
    :act(act) => match chronicle.rivers[verse].mount_left_for(act) {
      some(mount) => dismount_text(act, mount, hazard(river.stretch))
      none => act_text(act, chronicle.hero, hazard(river.stretch), is_retold: verse % 2 == 1)
    }
    :keep_on(animal) => keep_on_text(river, animal)
    :struggle(animal) =>
      "Nobody freed the {animal.title}, who fought clear of {hazard(river.stretch)} alone."
    :swim => "The {river.standings()[0].title} led them out of {river.stretch.title}."
    :land(animal, 0) => "The {animal.title} was first up the far bank."
    :land(animal, 11) => "The {animal.title} came ashore last of all."
    :land(animal, rank) => "The {animal.title} came ashore {ordinal(rank)}."
  }
}

// The commoner deeds have two tellings, so that the chronicle doesn't drone.
fn act_text(act: Act, hero: Animal?, trap: Str, is_retold: Bool) -> Text {
  (doer, other) = (act.doer.title, act.other.title)
  match act.deed {
    // The player isn't asked, so the hero is never said to have made room.
    :ride if is_retold and act.other != hero =>
      "The {doer} begged a ride, and the {other} made room."
    :ride => "The {doer} climbed onto the {other}’s back."
    :carry => "The {doer} took the {other} aboard without being asked."
    :rescue if is_retold => "The {doer} turned aside and hauled the {other} out of {trap}."
    :rescue => "The {doer} heard the {other} cry out in {trap}, and went to the rescue."
    :push if is_retold => "The {doer} gave up a stroke to push the {other} ahead."
    :push => "The {doer} put a shoulder behind the {other}, and pushed."
    :thank => "The {doer} slid off the {other}’s back, and said thank you."
    :abandon if is_retold =>
      "The {doer} looked the {other} in the eye, there in {trap}, and swam on."
    :abandon => "The {doer} left the {other} in {trap}, and took the good current."
    :ditch => "The {doer} rolled over, and tipped the {other} into the river."
    :spring => "The {doer} sprang off the {other}’s head, and the {other} went under."
  }
}

// A change of mounts, or a rescue by a rider.
fn dismount_text(act: Act, mount: Animal, trap: Str) -> Text {
  (doer, other) = (act.doer.title, act.other.title)
  if act.deed == :ride {
    "The {doer} got off, and left the {mount.title} for the {other}’s back."
  } else if act.other == mount {
    "The {doer} got off the {mount.title} and freed it from {trap}."
  } else {
    "The {doer} got off the {mount.title} and freed the {other} from {trap}."
  }
}

fn keep_on_text(river: River, animal: Animal) -> Text {
  if river.carrier_of(animal) is some(carrier) {
    "The {animal.title} sat tight on the {carrier.title}’s back."
  } else {
    "The {animal.title} swam straight on."
  }
}

// A verse is cited by its stretch and its line, as in "III.4". The landings make a seventh part.
pub fn number(chronicle: Chronicle, verse: Int) -> Text {
  if chronicle.verses[verse] is :land(_, rank) { return "VII.{rank + 1}" }

  start = chronicle.verses[..verse + 1].find_last_where(event => event is :enter(_)) else 0
  "{numerals[Int(chronicle.rivers[verse + 1].stretch)]}.{verse - start + 1}"
}

pub fn place(chronicle: Chronicle, verse: Int) -> Str {
  if chronicle.verses[verse] is :land(_, _) {
    "the Far Bank"
  } else {
    chronicle.rivers[verse + 1].stretch.title
  }
}

// How long a verse stays up while the race is being told.
pub fn time_to_read(event: Event) -> Duration {
  match event {
    :land(_, _) => 700ms
    :act(_) | :enter(_) => 2200ms
    else => 1500ms
  }
}
