// Where each animal is drawn on the stage, in percent of its width and height.
import ../rules/animals { Animal }
import ../rules/events { Act, Event }
import ../rules/river { River }

// `seat` counts back from the carrier's head, and is none for an animal that isn't riding.
pub data Spot { x: F64, y: F64, seat: Int? = none, landed: Int? = none }

// The large and the small take turns, so that neighbors hide each other less.
const lanes: List<Animal> = [
  :elk, :frog, :boar, :duck, :tortoise, :otter, :mouse, :badger, :hare, :bear, :hedgehog, :fox,
]

// `told` is the verses so far, and `river` is what they led to.
pub fn spot(river: River, told: [Event], animal: Animal) -> Spot {
  for verse in told {
    if verse is :land(it, rank) and it == animal {
      return Spot { x: 94.0 - 8.0 * F64(rank), y: 28.0, landed: rank }
    }
  }

  swimmer = river.swimmer_for(animal)
  place = match told.last() {
    some(:act(act)) => meeting_place(river, act, swimmer) else in_lane(river, swimmer)
    some(:land(_, _)) => clear_of_the_bank(in_lane(river, swimmer))
    else => in_lane(river, swimmer)
  }

  Spot { ..place, seat: river.riders_of(swimmer).find(animal) }
}

// The picture follows the pack, and draws back as it spreads out. Lanes are staggered by less than
// a length, so an animal that's ahead is always drawn ahead.
fn in_lane(river: River, animal: Animal) -> Spot {
  order = river.standings()
  (front, back) = (river.distance(order[0]), river.distance(order[11]))
  per_length = min(11.0, 78.0 / F64(front - back + 1))
  lane = lanes.find(animal) else panic("every animal has a lane")
  stagger = if lane % 2 == 0 { 0.45 } else { -0.45 }
  from_middle = F64(river.distance(animal)) - F64(front + back) / 2.0
  Spot { x: 53.0 + (from_middle + stagger) * per_length, y: 34.0 + 5.2 * F64(lane) }
}

// While a deed is being told, one of the pair leaves its lane to be beside the other.
fn meeting_place(river: River, act: Act, animal: Animal) -> Spot? {
  (visitor, host) = if act.deed == :ditch { (act.other, act.doer) } else { (act.doer, act.other) }
  if animal != visitor or act.deed is :ride | :carry { return none }

  beside = in_lane(river, host)
  step = if act.deed is :abandon | :spring { 10.0 } else { -10.0 }
  Spot { ..beside, x: (beside.x + step).clamp(5.0, 96.0) }
}

fn clear_of_the_bank(place: Spot) -> Spot { Spot { ..place, y: 30.0 + place.y * 0.68 } }
