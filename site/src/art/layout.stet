// Where each animal is drawn on the stage, in percent of its width and height.
import ../rules/animals { Animal }
import ../rules/chronicle { Chronicle }
import ../rules/events { Act, Event }
import ../rules/river { River }

// `seat` counts back from the carrier's head, and is none for an animal that isn't riding.
pub data Spot { x: F64, y: F64, seat: Int? = none, is_ashore: Bool = false }

// These are in hundredths of a head's width. stage.css sizes the heads so that the stage is at
// least this large, and keeps each swimmer, its riders and their labels within the room given here.
const stage_width = 1000
const stage_height = 1110
const first_lane = 335
const lane_height = 127
const room_for_labels = 160
const room_for_body = 170
const room_for_rider = 56
const room_for_you = 49

// Each swimmer is drawn at least this far ahead of the next.
const least_lead = 15

// Swimmers take the lanes in this order, so each shares one with the swimmer that's six behind.
const lanes = [2, 5, 0, 3, 1, 4]

// The river after some verses. Lanes change only when everyone swims, so they go by `lane_order`,
// which is the standings after the last swim. The riders come last, in case they get off.
data Scene { river: River, lane_order: List<Animal>, lanes_above_you: Int, heads: Map<Animal, Int> }

// Where each of `Animal.all` is after `told` verses.
pub fn spots(chronicle: Chronicle, told: Int) -> List<Spot> {
  verses = chronicle.verses[..told]
  river = chronicle.rivers[told]
  last_swim = verses.find_last_where(verse => verse == :swim) else -1
  earlier = chronicle.rivers[last_swim + 1]
  lane_order = earlier.standings().sorted_by(animal => earlier.is_riding(animal))

  // "You" has a strip of water to itself, which is below a hero that swims and above one that
  // rides.
  lanes_above_you = match chronicle.hero {
    some(hero) if earlier.carrier_of(hero) is some(carrier) => lane_of(lane_order, carrier)
    some(hero) => lane_of(lane_order, hero) + 1
    none => lanes.size
  }

  scene = Scene { river, lane_order, lanes_above_you, heads: heads(river) }

  Animal.all.map(
    animal => on_the_bank(verses, animal) else scene.in_the_water(verses.last(), animal)
  )
}

fn on_the_bank(verses: [Event], animal: Animal) -> Spot? {
  for verse in verses {
    if verse is :land(it, rank) and it == animal {
      return Spot { x: 94.0 - 8.0 * F64(rank), y: 27.0, is_ashore: true }
    }
  }

  none
}

fn Scene.in_the_water(self, latest: Event?, animal: Animal) -> Spot {
  swimmer = @river.swimmer_for(animal)
  place = match latest {
    some(:act(act)) => @meeting_place(act, swimmer) else @in_lane(swimmer)
    some(:land(_, _)) => clear_of_the_bank(@in_lane(swimmer))
    else => @in_lane(swimmer)
  }

  Spot { ..place, seat: @river.riders_of(swimmer).find(animal) }
}

fn lane_of(lane_order: [Animal], animal: Animal) -> Int {
  lanes[(lane_order.find(animal) else panic("every animal has a place")) % lanes.size]
}

fn Scene.in_lane(self, swimmer: Animal) -> Spot {
  lane = lane_of(@lane_order, swimmer)
  x = @heads.get(swimmer) else panic("a rider has no lane")
  y = first_lane + lane * lane_height + (if lane < @lanes_above_you { 0 } else { room_for_you })
  Spot { x: 100.0 * F64(x) / F64(stage_width), y: 100.0 * F64(y) / F64(stage_height) }
}

// How far across the stage each swimmer's head is. The picture follows the pack, and draws back as
// it spreads out.
fn heads(river: River) -> Map<Animal, Int> {
  swimmers = river.standings().filter(animal => not river.is_riding(animal))
  (front, back) = (river.distance(swimmers[0]), river.distance(swimmers[swimmers.size - 1]))
  span = stage_width - room_for_body - room_for_labels
  to_scale = swimmers.map(
    animal => room_for_body
      + span * (2 * (river.distance(animal) - back) + 1) / (2 * (front - back + 1))
  )

  tails = swimmers.map(animal => room_for_body + room_for_rider * river.riders_of(animal).size)
  spread = spread_out(to_scale, tails)
  var found = Map<Animal, Int>()
  for i, animal in swimmers { found[animal] = spread[i] }
  found
}

// Moves swimmers apart where a pack is too tight. They're listed from first to last, and each one's
// tail is the room that it takes up behind its head.
fn spread_out(wanted: [Int], tails: [Int]) -> List<Int> {
  require wanted.size == tails.size
  claim result.size == wanted.size
  claim every i in 0..result.size { has_room(result, tails, i) }

  var places: List<Int> = wanted
  for i in 1..places.size {
    places[i] = min(places[i], places[i - 1] - least_lead)
    ahead = i - lanes.size
    if ahead >= 0 {
      places[i] = min(places[i], places[ahead] - tails[ahead] - room_for_labels)
    }
  }

  // Whoever that has pushed off the stage comes back, and pushes on those in front.
  for i in reverse 0..places.size {
    places[i] = max(places[i], tails[i])
    if places.get(i + 1) is some(next) { places[i] = max(places[i], next + least_lead) }
    if places.get(i + lanes.size) is some(behind) {
      places[i] = max(places[i], behind + room_for_labels + tails[i])
    }
  }

  places
}

// This swimmer is ahead of the next, and its tail is on the stage and clear of the labels of the
// swimmer that shares its lane.
spec fn has_room(places: [Int], tails: [Int], i: Int) -> Bool {
  tail_end = places[i] - tails[i]
  is_ahead = i + 1 >= places.size or places[i] > places[i + 1]
  is_clear = i + lanes.size >= places.size or tail_end >= places[i + lanes.size] + room_for_labels
  is_ahead and is_clear and tail_end >= 0
}

// While a deed is being told, one of the pair leaves its lane to be beside the other.
fn Scene.meeting_place(self, act: Act, animal: Animal) -> Spot? {
  (visitor, host) = if act.deed == :ditch { (act.other, act.doer) } else { (act.doer, act.other) }
  if animal != visitor or act.deed is :ride | :carry { return none }

  beside = @in_lane(host)
  step = if act.deed is :abandon | :spring { 12.0 } else { -12.0 }
  Spot { ..beside, x: (beside.x + step).clamp(5.0, 95.0) }
}

fn clear_of_the_bank(place: Spot) -> Spot { Spot { ..place, y: 30.0 + place.y * 0.68 } }
