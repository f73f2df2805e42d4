import ./events { Event }
import ./staging { act, chronicle_of }

test "after two betrayals, only a friend will come to the rescue" {
  var chronicle = chronicle_of([
    :snag(:hare), act(:fox, :rescue, :hare), :snag(:duck), act(:fox, :abandon, :duck), :snag(:fox),
  ])
  by_a_stranger = Act { doer: :bear, deed: :rescue, other: :fox }
  expect urge(chronicle, by_a_stranger, :kind) > 0

  for event in [:struggle(:fox), :snag(:frog), act(:fox, :abandon, :frog), Event.snag(:fox)] {
    chronicle.write(event)
  }

  expect urge(chronicle, by_a_stranger, :kind) == 0
  expect urge(chronicle, Act { doer: :hare, deed: :rescue, other: :fox }, :sly) > 0
}
