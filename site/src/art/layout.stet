// Where each animal is drawn on the stage, in percent of its width and height.
import ../rules/animals { Animal }
import ../rules/chronicle { Chronicle }
import ../rules/events { Act, Event }
import ../rules/river { River }

// `seat` counts back from the carrier's head, and is none for an animal that isn't riding.
pub data Spot { x: F64, y: F64, seat: Int? = none, is_ashore: Bool = false }

// The lane for each place in the race. Animals that are close in the race get lanes that are far
// apart, so that they don't hide each other.
const lanes = [5, 11, 2, 8, 4, 10, 1, 7, 3, 9, 0, 6]

// The river after some verses. Lanes change only when everyone swims, so they go by `lane_order`,
// which is the standings after the last swim.
data Scene { river: River, lane_order: List<Animal>, front: Int, back: Int }

// Where each of `Animal.all` is after `told` verses.
pub fn spots(chronicle: Chronicle, told: Int) -> List<Spot> {
  verses = chronicle.verses[..told]
  river = chronicle.rivers[told]
  order = river.standings()
  last_swim = verses.find_last_where(verse => verse == :swim) else -1
  scene = Scene {
    river,
    lane_order: chronicle.rivers[last_swim + 1].standings(),
    front: river.distance(order[0]),
    back: river.distance(order[11]),
  }

  Animal.all.map(
    animal => on_the_bank(verses, animal) else scene.in_the_water(verses.last(), animal)
  )
}

fn on_the_bank(verses: [Event], animal: Animal) -> Spot? {
  for verse in verses {
    if verse is :land(it, rank) and it == animal {
      return Spot { x: 94.0 - 8.0 * F64(rank), y: 27.0, is_ashore: true }
    }
  }

  none
}

fn Scene.in_the_water(self, latest: Event?, animal: Animal) -> Spot {
  swimmer = @river.swimmer_for(animal)
  place = match latest {
    some(:act(act)) => @meeting_place(act, swimmer) else @in_lane(swimmer)
    some(:land(_, _)) => clear_of_the_bank(@in_lane(swimmer))
    else => @in_lane(swimmer)
  }

  Spot { ..place, seat: @river.riders_of(swimmer).find(animal) }
}

// The picture follows the pack, and draws back as it spreads out. Lanes are staggered by less than
// a length, so an animal that's ahead is always drawn ahead.
fn Scene.in_lane(self, animal: Animal) -> Spot {
  lane = lanes[@lane_order.find(animal) else panic("every animal has a place")]
  stagger = 0.45 * F64(lane % 3 - 1)
  from_middle = F64(@river.distance(animal)) - F64(@front + @back) / 2.0
  per_length = min(40.0, 76.0 / F64(@front - @back + 1))
  Spot { x: 52.0 + (from_middle + stagger) * per_length, y: 33.0 + 5.1 * F64(lane) }
}

// While a deed is being told, one of the pair leaves its lane to be beside the other.
fn Scene.meeting_place(self, act: Act, animal: Animal) -> Spot? {
  (visitor, host) = if act.deed == :ditch { (act.other, act.doer) } else { (act.doer, act.other) }
  if animal != visitor or act.deed is :ride | :carry { return none }

  beside = @in_lane(host)
  step = if act.deed is :abandon | :spring { 12.0 } else { -12.0 }
  Spot { ..beside, x: (beside.x + step).clamp(5.0, 95.0) }
}

fn clear_of_the_bank(place: Spot) -> Spot { Spot { ..place, y: 30.0 + place.y * 0.68 } }
