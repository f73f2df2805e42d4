// The twelve animals, and what their bodies can do.
import ./stretches { Stretch }

// Weights are in stones, and `bears` is the most that an animal can have on its back. `speed` is
// the lengths that it swims in a stretch of water that it neither loves nor dreads.
pub table Animal | title: Str | weight: u8 | bears: u8 | speed: u8 | loves: Stretch
    | dreads: Stretch {
  mouse    | "Mouse"    | 1 | 1 | 9  | :reeds     | :rapids
  frog     | "Frog"     | 1 | 1 | 9  | :lilies    | :whirlpool
  hedgehog | "Hedgehog" | 1 | 2 | 9  | :fog       | :reeds
  hare     | "Hare"     | 2 | 1 | 10 | :shallows  | :fog
  duck     | "Duck"     | 2 | 2 | 10 | :reeds     | :shallows
  otter    | "Otter"    | 2 | 3 | 10 | :rapids    | :shallows
  fox      | "Fox"      | 3 | 2 | 10 | :fog       | :whirlpool
  badger   | "Badger"   | 3 | 4 | 10 | :whirlpool | :lilies
  tortoise | "Tortoise" | 3 | 7 | 10 | :whirlpool | :rapids
  boar     | "Boar"     | 4 | 4 | 10 | :lilies    | :fog
  elk      | "Elk"      | 5 | 6 | 11 | :shallows  | :reeds
  bear     | "Bear"     | 6 | 6 | 11 | :rapids    | :lilies
}

// Whichever animal you guide, there is one that it can ride and one that it can carry.
claim every animal: Animal {
  any carrier: Animal { carrier != animal and animal.weight <= carrier.bears }
}

claim every animal: Animal {
  any rider: Animal { rider != animal and rider.weight <= animal.bears }
}

// The lengths that this animal swims in a stretch, with nobody on its back.
pub fn Animal.pace(self, stretch: Stretch) -> Int {
  liking = if stretch == @loves { 3 } else if stretch == @dreads { -3 } else { 0 }
  Int(@speed) + liking
}

expect Animal.otter.pace(:rapids) == 13
expect Animal.otter.pace(:shallows) == 7
expect Animal.otter.pace(:fog) == 10
