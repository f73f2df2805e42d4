// Where everyone is at one moment of a race, and how each event changes that.
import ./animals { Animal }
import ./events { Act, Event }
import ./stretches { Stretch }

// An animal can board or push another only within this many lengths. A cry for help carries
// across the whole river.
pub const reach = 5

// What each deed gains or costs, in lengths.
const rescue_cost = 1
const push_cost = 1
const push_gain = 3
const abandon_gain = 2
const ditch_gain = 2
const spring_gain = 3
const dunking_cost = 2
const struggle_cost = 4

// Each array has a place for each animal. While one rides, its carrier's distance stands for both.
pub type River {
  pub readonly stretch: Stretch = :shallows,
  distances: [Int; 12] = [0; 12],
  carriers: [Animal?; 12] = [none; 12],
  snagged: [Bool; 12] = [false; 12],
}
  // No animal carries more than it can bear.
  claim every animal: Animal { load_on(@carriers, animal) <= animal.bears }
  // Nobody rides a rider, so no weight is hidden from that sum.
  claim every rider: Animal {
    if @carriers[Int(rider)] is some(carrier) { @carriers[Int(carrier)] is none }
  }

fn load_on(carriers: [Animal?; 12], carrier: Animal) -> Int {
  Animal.all.sum(rider => if carriers[Int(rider)] == carrier { Int(rider.weight) } else { 0 })
}

pub fn River.new() -> River { River {} }

pub fn River.carrier_of(self, animal: Animal) -> Animal? { @carriers[Int(animal)] }

pub fn River.is_riding(self, animal: Animal) -> Bool { @carrier_of(animal) is not none }

pub fn River.is_snagged(self, animal: Animal) -> Bool { @snagged[Int(animal)] }

pub fn River.riders_of(self, carrier: Animal) -> List<Animal> {
  Animal.all.filter(rider => @carrier_of(rider) == carrier)
}

pub fn River.load(self, carrier: Animal) -> Int {
  claim result == @riders_of(carrier).sum(rider => Int(rider.weight))

  load_on(@carriers, carrier)
}

// The animal that does the swimming for this one, which is itself unless it's riding.
pub fn River.swimmer_for(self, animal: Animal) -> Animal { @carrier_of(animal) else animal }

pub fn River.distance(self, animal: Animal) -> Int { @distances[Int(@swimmer_for(animal))] }

// The lengths that this animal will cover in this stretch. Every two stones on a swimmer's back,
// or part of two, cost it a length.
pub fn River.pace(self, animal: Animal) -> Int {
  swimmer = @swimmer_for(animal)
  swimmer.pace(@stretch) - @load(swimmer).ceil_div(2)
}

pub fn River.are_near(self, one: Animal, another: Animal) -> Bool {
  (@distance(one) - @distance(another)).abs() <= reach
}

fn River.is_swimming(self, animal: Animal) -> Bool {
  not @is_riding(animal) and not @is_snagged(animal)
}

fn River.can_board(self, rider: Animal, carrier: Animal) -> Bool {
  is_free = not @is_snagged(rider) and @load(rider) == 0 and @carrier_of(rider) != carrier
  has_room = @load(carrier) + rider.weight <= carrier.bears
  is_free and has_room and @is_swimming(carrier) and @are_near(rider, carrier)
}

fn River.allows_act(self, act: Act) -> Bool {
  (doer, other) = (act.doer, act.other)
  if doer == other or @is_snagged(doer) { return false }

  match act.deed {
    :ride => @can_board(doer, other)
    :carry => @can_board(other, doer) and not @is_riding(other)
    :rescue => @is_snagged(other)
    :abandon => @is_snagged(other) and not @is_riding(doer)
    :push => @is_swimming(doer) and @is_swimming(other) and @are_near(doer, other)
    :thank | :spring => @carrier_of(doer) == other
    :ditch => @carrier_of(other) == doer
  }
}

pub fn River.allows(self, event: Event) -> Bool {
  match event {
    :act(act) => @allows_act(act)
    :snag(animal) => @is_swimming(animal)
    :struggle(animal) => @is_snagged(animal)
    :enter(_) | :keep_on(_) | :swim | :land(_, _) => true
  }
}

// The back that a rider has to get off for this act, when getting off isn't itself the deed.
pub fn River.mount_left_for(self, act: Act) -> Animal? {
  if act.deed is :rescue | :ride { @carrier_of(act.doer) } else { none }
}

// The river as it is once this has happened.
pub fn River.after(self, event: Event) -> River {
  require @allows(event)

  // A deed that's told is a deed that was done.
  claim if event is :act(act) {
    match act.deed {
      :ride => result.carrier_of(act.doer) == act.other
      :carry => result.carrier_of(act.other) == act.doer
      :thank | :spring => @carrier_of(act.doer) == act.other and not result.is_riding(act.doer)
      :ditch => @carrier_of(act.other) == act.doer and not result.is_riding(act.other)
      :rescue => @is_snagged(act.other) and not result.is_snagged(act.other)
      :abandon => @is_snagged(act.other) and result.is_snagged(act.other)
      :push => result.distance(act.other) > @distance(act.other)
    }
  }

  claim if event is :snag(animal) { result.is_snagged(animal) }
  claim if event is :struggle(animal) { @is_snagged(animal) and not result.is_snagged(animal) }

  // Nobody boards, gets off, is caught or is freed in a verse that doesn't name it.
  claim every animal: Animal {
    if not event.names(animal) {
      result.carrier_of(animal) == @carrier_of(animal)
        and result.is_snagged(animal) == @is_snagged(animal)
    }
  }

  // Unless getting off is the deed, `mount_left_for` gives every back that's left, and no other.
  claim every rider: Animal {
    if @carrier_of(rider) is some(mount) and result.carrier_of(rider) != mount {
      event is :act(act)
        and if act.deed is :thank | :spring | :ditch {
          act.is_between(rider, mount)
        } else {
          act.doer == rider and @mount_left_for(act) == mount
        }
    }
  }

  claim if event is :act(act) and @mount_left_for(act) is some(mount) {
    @carrier_of(act.doer) == mount and result.carrier_of(act.doer) != mount
  }

  var next = self
  match event {
    :enter(stretch) => next.stretch = stretch
    :snag(animal) => next.snagged[Int(animal)] = true
    :act(act) => next.perform(act)
    :struggle(animal) => next.free(animal, cost: struggle_cost)
    :swim => for animal in Animal.all {
      next.distances[Int(animal)] = @distance(animal) + @pace(animal)
    }
    :keep_on(_) | :land(_, _) => {}
  }

  next
}

fn River.perform(edit self, act: Act) {
  proved require @allows_act(act)

  (doer, other) = (act.doer, act.other)
  match act.deed {
    :ride => @board(doer, other)
    :carry => @board(other, doer)
    :rescue => {
      @move_alone(doer, -rescue_cost)
      @free(other)
    }
    :push => {
      @move_alone(doer, -push_cost)
      @move_alone(other, push_gain)
    }
    :thank => @move_alone(doer, 0)
    :abandon => @move_alone(doer, abandon_gain)
    :ditch => {
      @move_alone(other, -dunking_cost)
      @move_alone(doer, ditch_gain)
    }
    :spring => {
      @move_alone(doer, spring_gain)
      @move_alone(other, -dunking_cost)
    }
  }
}

fn River.board(edit self, rider: Animal, carrier: Animal) {
  proved require rider != carrier and @can_board(rider, carrier)

  spec before = @carriers
  @carriers[Int(rider)] = carrier
  prove load_on(@carriers, carrier) == load_on(before, carrier) + rider.weight
  prove every other: Animal {
    other == carrier or load_on(@carriers, other) <= load_on(before, other)
  }
}

// Moves an animal through the water, which takes it off any back that it was on.
fn River.move_alone(edit self, animal: Animal, lengths: Int) {
  @distances[Int(animal)] = @distance(animal) + lengths
  @carriers[Int(animal)] = none
}

fn River.free(edit self, animal: Animal, cost: Int = 0) {
  @snagged[Int(animal)] = false
  @distances[Int(animal)] -= cost
}

// Everyone, from first to last. A rider comes just after its carrier, and any other tie goes to
// the smaller swimmer.
pub fn River.standings(self) -> List<Animal> {
  claim is_permutation(result, Animal.all)
  claim every i in 1..result.size { @distance(result[i - 1]) >= @distance(result[i]) }
  claim every i in 1..result.size {
    (ahead, behind) = (result[i - 1], result[i])
    if @distance(ahead) == @distance(behind) {
      @swimmer_for(ahead).weight <= @swimmer_for(behind).weight
    }
  }

  // Only a fellow rider comes between a carrier and its rider.
  claim every i, animal in result {
    if @carrier_of(animal) is some(carrier) { i > 0 and @swimmer_for(result[i - 1]) == carrier }
  }

  order = Animal.all.sorted_by(animal => @standing_key(animal))

  // The animals are listed from the lightest to the heaviest.
  prove every one: Animal {
    every another: Animal {
      if Int(one) <= Int(another) { one.weight <= another.weight }
    }
  }

  prove every i in 1..order.size { @standing_key(order[i - 1]) <= @standing_key(order[i]) }
  prove every i in 0..order.size {
    if @carrier_of(order[i]) is some(carrier) { i > 0 and @swimmer_for(order[i - 1]) == carrier }
  } by {
    a_rider_follows_its_carrier(self, order, i)
  }

  order
}

fn River.standing_key(self, animal: Animal) -> (Int, Int, Bool) {
  (-@distance(animal), Int(@swimmer_for(animal)), @is_riding(animal))
}

// A carrier sorts before its rider, and whatever is between the two has the same swimmer.
proof fn a_rider_follows_its_carrier(river: River, order: [Animal], i: Int) {
  require 0 <= i < order.size
  require every animal: Animal { order.has(animal) }
  require every later in 0..order.size {
    every earlier in 0..later {
      river.standing_key(order[earlier]) <= river.standing_key(order[later])
    }
  }

  claim if river.carrier_of(order[i]) is some(carrier) {
    i > 0 and river.swimmer_for(order[i - 1]) == carrier
  }
}
