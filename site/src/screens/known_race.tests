// One race that the page tests share. Their answers were worked out by hand from these deeds.
//
// Otter and Elk: the Otter rides (I.4) and springs off (II.4), and the Elk abandons it (III.6).
// Otter and Duck: the Duck rides (III.10), springs off (IV.5), and then rescues the Otter (V.6).
// Otter and Mouse: the Otter rescues the Mouse (III.4).
// Otter and Hedgehog: the Hedgehog rescues the Otter (III.9).
// Otter and Fox: the Fox rides (V.11), and says thank you (VI.9).
// Bear and Mouse: the Mouse rides (I.8), and the Bear tips it off (II.6).
// Elk and Mouse: they rescue each other (IV.8, V.7, VI.6).
//
// The order is Duck, Boar, Bear, Badger, Frog, Hare, Otter, Fox, Elk, Tortoise, Mouse, Hedgehog.
pub const last_stretch = "/?race=2027-otter-7-ride.elk-spring.elk-rescue.mouse-swim-swim"
pub const finished = "{last_stretch}-swim"

// A second race, with more ill feeling in it.
//
// Fox and Boar: the Fox abandons the Boar (I.4), the Boar abandons the Fox (III.6), the Fox pushes
// the Boar ahead (IV.4), and then rides it (VI.4).
// Frog and Boar: the Frog abandons the Boar (II.7), and that's all.
//
// The order is Tortoise, Bear, Otter, Frog, Elk, Hare, Hedgehog, Duck, Badger, Mouse, Boar, Fox.
pub const fox_last_stretch =
  "/?race=2027-fox-18-abandon.boar-swim-rescue.duck-push.boar-rescue.frog"

pub const fox_finished = "{fox_last_stretch}-ride.boar"
