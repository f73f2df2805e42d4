import ./staging { act, chronicle_of, finds }

test "two who met have one thread, which goes by the last deed between them" {
  (helps, wrongs) = (finds(:fox, :rescue, :hare), finds(:fox, :abandon, :hare))
  takes_revenge = finds(:hare, :abandon, :fox)
  warm = Thread { giver: :fox, receiver: :hare, is_bitter: false }
  bitter = Thread { ..warm, is_bitter: true }
  expect threads(chronicle_of([:swim])) == []
  expect threads(chronicle_of([act(:hare, :ride, :fox)])) == [warm]
  expect threads(chronicle_of(wrongs)) == [bitter]
  expect threads(chronicle_of(helps + wrongs)) == [bitter]
  expect threads(chronicle_of(wrongs + helps)) == [warm]
  expect threads(chronicle_of(takes_revenge + wrongs)) == [bitter]
}
