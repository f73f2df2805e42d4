import ./staging { act, almanac_of }

test "the years go in the order of landing" {
  // The Elk swims 14 less 1 for the Mouse, which ties with the Hare's 13.
  almanac = almanac_of([act(:mouse, :ride, :elk), :swim])
  expect almanac.cycle.order[..4] == [:hare, :elk, :mouse, :bear]
  expect almanac.cycle.order[10..] == [:duck, :otter]
  expect almanac.cycle.animal_of(2029) == :mouse
  expect almanac.chronicle.verses[almanac.landing(:mouse)] == :land(:mouse, 2)
}
