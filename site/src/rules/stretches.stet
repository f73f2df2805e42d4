// The six stretches of the river, from the near bank to the far one.
pub table Stretch | title: Str {
  shallows        | "the Shallows"
  reeds           | "the Reeds"
  rapids          | "the Rapids"
  fog             | "the Fog"
  whirlpool       | "the Whirlpool"
  lilies          | "the Lilies"
}

// The stretch after this one, or none at the far bank.
pub fn Stretch.next(self) -> Stretch? { Stretch.all.get(Int(self) + 1) }
