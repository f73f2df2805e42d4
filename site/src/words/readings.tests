// Each line is checked by eye against what evidence.stet demands of the bond.
test "each history gives each animal its own part" {
  (bond, words) = each(
    (Bond.indebted, "The Fox was good to the Hare"),
    (Bond.mended, "a kindness from the Fox to the Hare"),
    (Bond.soured, "the Fox betraying the Hare"),
    (Bond.grudge, "The Fox betrayed the Hare"),
    (Bond.feud, "the Fox had the last word"),
    (Bond.fellow_victims, "the Bear betrayed them both"),
    (Bond.accomplices, "both betrayed the Bear"),
    (Bond.avenged, "the Bear betrayed the Hare, and the Fox betrayed the Bear"),
    (Bond.at_odds, "the Fox betrayed the Hare’s friend, the Bear"),
    (Bond.divided, "the Hare was friendly with the Bear, who betrayed the Fox"),
    (Bond.mutual_friend, "a friend of the Bear"),
    (Bond.distant, "the Fox landed well ahead"),
  )

  expect history(Verdict { bond, first: :fox, second: :hare, third: :bear, verses: [] })
    .contains(words)
}

test "every forecast speaks of both people" (bond: Bond) {
  words = forecast(bond, "Ana", "Zed")
  expect words.contains("Ana") and words.contains("Zed")
  expect not words.starts_with("Ana") and not words.starts_with("Zed")
}
