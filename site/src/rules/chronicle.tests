import ./staging { act, chronicle_of }

test "a rider is grateful to its carrier, who feels nothing until it's thanked" {
  var chronicle = chronicle_of([act(:fox, :ride, :bear)])
  expect chronicle.feeling(:fox, :bear) == :grateful
  expect chronicle.feeling(:bear, :fox) == :indifferent
  chronicle.write(act(:fox, :thank, :bear))
  expect chronicle.feeling(:bear, :fox) == :grateful
}

test "a betrayal is resented until it's made up for" {
  var chronicle = chronicle_of([:snag(:hare), act(:fox, :abandon, :hare)])
  expect chronicle.feeling(:hare, :fox) == :bitter
  expect chronicle.feeling(:hare, :bear) == :indifferent
  chronicle.write(act(:fox, :rescue, :hare))
  expect chronicle.feeling(:hare, :fox) == :grateful
}
