import random
import ../rules/events { Event }
import ../rules/offers { offers }
import ../rules/race { Move }
import ../rules/river { River }

// Whether a rival's deed touches the hero, its carrier or anyone on the same back. Being passed by
// changes nothing.
fn interferes(event: Event, river: River, hero: Animal) -> Bool {
  :act(act) = event else return false
  swimmer = river.swimmer_for(hero)
  is_done_by_them = river.swimmer_for(act.doer) == swimmer
  is_done_to_them = river.swimmer_for(act.other) == swimmer and act.deed != :abandon
  act.doer != hero and (is_done_by_them or is_done_to_them)
}

// How far the hero really gets by this move, or none if a rival interferes.
fn lengths_left_alone(race: Race, move: Move) -> Int? {
  var played = copy race
  played.play(move)
  chronicle = played.chronicle
  for verse in race.chronicle.verses.size..chronicle.verses.size {
    if interferes(chronicle.verses[verse], chronicle.rivers[verse], race.hero) { return none }
  }

  chronicle.river().distance(race.hero) - race.chronicle.river().distance(race.hero)
}

test "the lengths that the player is promised are those that the stretch brings" (
  hero: Animal,
  seed: u32,
) {
  var race = Race(hero, seed), luck = random.new(seed)
  while not race.is_over {
    // Each gain is counted from the first figure that the player is given for keeping on.
    words = situation(race).words().list()
    figure = words[(words.find("lengths") else words.find("length") else panic("no figure")) - 1]
    promised = figure.to_int() else panic("that isn't a number")
    if lengths_left_alone(race, :keep_on) is some(lengths) { expect lengths == promised }
    for offer in Kind.all.flat_map(kind => offers(race, kind)) {
      if lengths_left_alone(race, offer.move()) is some(lengths) {
        expect lengths == promised + offer.gain
      }
    }

    race.play(luck.choice(race.moves()) else panic("the hero can always keep on"))
  }
}
