// What the player is told while choosing a move.
import ../rules/animals { Animal }
import ../rules/instinct
import ../rules/offers { Kind, Offer, forecast }
import ../rules/race { Race, is_perilous }
import ../rules/river { reach }

pub fn label(offer: Offer) -> Text {
  other = offer.other.title
  match offer.deed {
    :ride if offer.gets_off => "Get off and ride the {other}"
    :ride => "Ride the {other}"
    :carry => "Carry the {other}"
    :rescue if offer.gets_off => "Get off and rescue the {other}"
    :rescue => "Rescue the {other}"
    :push => "Push the {other} ahead"
    :thank => "Thank the {other} and get off"
    :abandon => "Leave the {other} stuck"
    :ditch => "Tip the {other} off"
    :spring => "Spring off the {other}"
  }
}

pub fn gain(lengths: Int) -> Text {
  if lengths == 0 { return "no change" }
  sign = if lengths > 0 { "+" } else { "−" }
  "{sign}{lengths.abs().with_noun("length", "lengths")}"
}

// How the hero stands, and what it should know about this water.
pub fn situation(race: Race) -> Text {
  (hero, river) = (race.hero, race.chronicle.river())
  lengths = forecast(race, :keep_on).with_noun("length", "lengths")
  if_freed = "or {river.pace(hero)} if someone frees"
  if river.carrier_of(hero) is some(carrier) {
    if river.is_snagged(carrier) {
      return "The {carrier.title} is stuck. It will carry you {lengths} here, {if_freed} it."
    }

    return "The {carrier.title} will carry you {lengths} here."
  }

  var text = ""
  if river.stretch == hero.loves { text.add("You love this water. ") }
  if river.stretch == hero.dreads { text.add("You dread this water. ") }
  if river.load(hero) > 0 {
    text.add("You carry {river.load(hero)} of the {hero.bears} stone you can bear. ")
  }

  if is_perilous(river.stretch) {
    text + "You’ll swim {lengths} here, {if_freed} you."
  } else {
    text + "You’ll swim {lengths} here."
  }
}

pub fn warning(race: Race) -> Text? {
  if not is_perilous(race.chronicle.river().stretch) { return none }
  if instinct.is_notorious(race.chronicle, race.hero) {
    "Unless you ride, this water will catch you. After what you’ve done, only a friend would come."
  } else {
    "Unless you ride, this water will catch you, and you’ll find out who your friends are."
  }
}

pub fn about(race: Race, animal: Animal) -> Text {
  load = race.chronicle.river().load(animal)
  feeling = match race.chronicle.feeling(animal, race.hero) {
    :grateful => " Grateful to you."
    :indifferent => ""
    :bitter => " Bitter toward you, and won’t share a ride."
  }

  "Weighs {animal.weight} stone, and carries {load} of the {animal.bears} it can bear.{feeling}"
}

// Why there's nothing of this kind to choose, with everyone or with the animal that's picked.
pub fn nothing_to_offer(race: Race, kind: Kind, picked: Animal?) -> Text {
  if kind == :ride and race.chronicle.river().load(race.hero) > 0 {
    return "Not with a rider on your back."
  }

  if picked is some(animal) { return nothing_with(race, kind, animal) }

  match kind {
    :ride => "Nobody within {reach} lengths can and will bear you."
    :help => "Nobody is in reach of your help."
    :abandon => "There’s nobody to betray."
  }
}

fn nothing_with(race: Race, kind: Kind, animal: Animal) -> Text {
  river = race.chronicle.river()
  name = "The {animal.title}"
  if kind == :abandon { return "{name} isn’t at your mercy." }
  if river.is_snagged(animal) { return "{name} is stuck." }
  if river.is_riding(animal) { return "{name} is riding." }
  if not river.are_near(race.hero, animal) { return "{name} is more than {reach} lengths off." }
  if kind == :help { return "Not while you’re riding." }

  is_too_heavy = river.load(animal) + race.hero.weight > animal.bears
  if is_too_heavy { "{name} can’t bear your weight." } else { "{name} won’t have you." }
}
