// The hero's moves as they're put to the player, with what each one would bring.
import ./animals { Animal }
import ./events { Act, Deed }
import ./race { Move, Race, is_perilous }
import ./traits { Quality }

pub table Kind | title: Str {
  ride         | "Ride"
  help         | "Help"
  abandon      | "Abandon"
}

// `gain` is in lengths by the end of the stretch, compared with keeping on, if nobody interferes.
// `gets_off` says that the hero has to leave its carrier's back first.
pub data Offer { deed: Deed, other: Animal, gain: Int, quality: Quality, gets_off: Bool }

pub fn Offer.move(self) -> Move { :act(@deed, @other) }

table kind_of(deed: Deed) -> Kind {
  :ride or :thank               => :ride
  :rescue or :carry or :push    => :help
  :abandon or :ditch or :spring => :abandon
}

// Every offer of one kind, with the best for the hero first.
pub fn offers(race: Race, kind: Kind) -> List<Offer> {
  river = race.chronicle.river()
  var found = List<Offer>()
  for move in race.moves() {
    :act(deed, other) = move else continue
    if kind_of(deed) != kind { continue }

    gain = forecast(race, move) - forecast(race, :keep_on)
    quality = traits.quality_of_doer(deed, race.chronicle.feeling(race.hero, other))
    gets_off = river.mount_left_for(Act { doer: race.hero, deed, other }) is not none
    found.push(Offer { deed, other, gain, quality, gets_off })
  }

  // Among equals, whoever is furthest behind needs the help most.
  found.sorted_by(offer => (-offer.gain, river.distance(offer.other) + river.pace(offer.other)))
}

// The lengths that this move takes the hero by the end of the stretch, if nobody interferes. Then
// whoever is caught has to struggle free, and takes its riders back with it.
pub fn forecast(race: Race, move: Move) -> Int {
  (hero, now) = (race.hero, race.chronicle.river())
  var river = now.after(move.event(hero))
  if is_perilous(river.stretch) and river.allows(:snag(hero)) { river = river.after(:snag(hero)) }
  swimmer = river.swimmer_for(hero)
  if river.is_snagged(swimmer) { river = river.after(:struggle(swimmer)) }
  river.after(:swim).distance(hero) - now.distance(hero)
}

// There can be twenty ways to help, so the player sees a few, and finds the rest by picking an
// animal. A cry for help is never left out.
pub fn shortlist(all: [Offer]) -> List<Offer> {
  var shown = List<Offer>()
  for offer in all {
    if shown.count(it => it.deed == offer.deed) < room_for(offer.deed) { shown.push(offer) }
  }

  shown.sorted_by(offer => offer.deed != :rescue)
}

table room_for(deed: Deed) -> Int {
  :ride           => 3
  :carry or :push => 1
  else            => 2
}
