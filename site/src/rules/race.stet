// A race in progress. The seed, the hero and the hero's moves decide everything in it.
import random
import ./animals { Animal }
import ./chronicle { Chronicle }
import ./events { Act, Deed, Event }
import ./evidence
import ./instinct { Nature }
import ./stretches { Stretch }

const snags_per_stretch = 2
const rival_acts_per_stretch = 5

// What the hero does in one stretch.
pub type Move = keep_on | act(deed: Deed, other: Animal)

pub type Race {
  pub readonly hero: Animal,
  pub readonly chronicle: Chronicle,
  pub readonly is_over: Bool = false,
  natures: List<Nature>,
  luck: random.Rng,
}
  claim @chronicle.hero == @hero

pub fn Race.new(hero: Animal, seed: Int) -> Race {
  var luck = random.new(seed)
  var natures = List.filled_by(Animal.all.size, i => Nature.all[i % Nature.all.size])
  luck.shuffle(edit natures)

  var race = Race { hero, chronicle: Chronicle(hero: hero), natures, luck }
  race.enter(:shallows)
  race
}

// In these waters the hero gets snagged after its move, and finds out who its friends are.
pub fn is_perilous(stretch: Stretch) -> Bool { stretch is :rapids | :whirlpool }

pub fn Move.event(self, hero: Animal) -> Event {
  match self {
    :keep_on => :keep_on(hero)
    :act(deed, other) => :act(Act { doer: hero, deed, other })
  }
}

pub fn Race.allows(self, move: Move) -> Bool {
  // Beyond what the river permits, the only bar is a rival who won't share a ride. The hero's own
  // grudges are the player's to keep or drop.
  spec is_spurned =
    move is :act(:ride | :carry, rival) and evidence.resents(@chronicle.verses, rival, @hero)
  claim result == (not @is_over and @chronicle.river().allows(move.event(@hero)) and not is_spurned)

  event = move.event(@hero)
  if event is :act(act) and instinct.is_refused(@chronicle, act) { return false }
  not @is_over and @chronicle.river().allows(event)
}

// Every move that the hero may make now.
pub fn Race.moves(self) -> List<Move> {
  var moves: List<Move> = [:keep_on]
  for deed in Deed.all {
    for other in Animal.all { moves.push(:act(deed, other)) }
  }

  moves.filter(move => @allows(move))
}

// Plays out a whole stretch, and stops at the start of the next, where the hero chooses again.
pub fn Race.play(edit self, move: Move) {
  require @allows(move)

  // The past stands, the player's move comes next, and nothing more is done in the hero's name.
  claim @hero == old @hero
  claim evidence.goes_on_by_itself(
    old @chronicle.verses + [move.event(@hero)],
    @chronicle.verses,
    @hero,
  )

  stretch = @chronicle.river().stretch
  start = @chronicle.verses.size
  @chronicle.write(move.event(@hero))
  if is_perilous(stretch) and @chronicle.river().allows(:snag(@hero)) {
    @chronicle.write(:snag(@hero))
    @let_a_rival_act(start, [@hero])
  }

  for _ in 0..rival_acts_per_stretch { @let_a_rival_act(start, Animal.all) }
  @swim()
  if stretch.next() is some(next) { @enter(next) } else { @is_over = true }
}

fn Race.enter(edit self, stretch: Stretch) {
  claim @hero == old @hero
  claim evidence.goes_on_by_itself(old @chronicle.verses, @chronicle.verses, @hero)

  @chronicle.write(:enter(stretch))
  river = @chronicle.river()
  swimmers = Animal.all.filter(animal => animal != @hero and river.allows(:snag(animal)))
  for animal in @luck.sample(swimmers, snags_per_stretch) { @chronicle.write(:snag(animal)) }
}

fn Race.swim(edit self) {
  claim @hero == old @hero
  claim evidence.goes_on_by_itself(old @chronicle.verses, @chronicle.verses, @hero)

  for animal in Animal.all {
    if @chronicle.river().is_snagged(animal) { @chronicle.write(:struggle(animal)) }
  }

  @chronicle.write(:swim)
}

// Draws lots for one act toward one of `targets`, if anyone wants to do anything.
fn Race.let_a_rival_act(edit self, start: Int, targets: [Animal]) {
  claim @hero == old @hero
  claim evidence.goes_on_by_itself(old @chronicle.verses, @chronicle.verses, @hero)

  acts = @open_acts(start, targets)
  urges = acts.map(act => F64(@urge(act)))
  if @luck.weighted(urges) is some(index) { @chronicle.write(:act(acts[index])) }
}

// An animal that has had a part in an act since verse `start` begins no other, so nobody is thrown
// off a back that it has only just climbed on. Whether the hero rides is for the player to choose.
fn Race.open_acts(self, start: Int, targets: [Animal]) -> List<Act> {
  claim every act in result { not evidence.is_players_choice(:act(act), @hero) }

  var acts = List<Act>()
  for doer in Animal.all {
    is_busy = @chronicle.verses[start..].any(verse => verse is :act(_) and verse.names(doer))
    if doer == @hero or is_busy { continue }
    for other in targets {
      for deed in Deed.all {
        if deed != :carry or other != @hero { acts.push(Act { doer, deed, other }) }
      }
    }
  }

  acts
}

// The hero gets twice its share of attention, since the story is the player's.
fn Race.urge(self, act: Act) -> Int {
  urge = instinct.urge(@chronicle, act, @natures[Int(act.doer)])
  if act.other == @hero { 2 * urge } else { urge }
}
