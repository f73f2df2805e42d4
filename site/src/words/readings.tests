import ../rules/almanac { Almanac }
import ../rules/animals { Animal }
import ../rules/events { Event }
import ../rules/person { Person, pair_of }
import ../rules/staging { almanac_of, finds, random_race }

// Each line is checked by eye against what evidence.stet demands of the bond.
test "each history gives each animal its own part" {
  (bond, words) = each(
    (Bond.indebted, "The Fox was good to the Hare"),
    (Bond.mended, "a kindness from the Fox to the Hare"),
    (Bond.soured, "the Fox betraying the Hare"),
    (Bond.grudge, "The Fox betrayed the Hare"),
    (Bond.feud, "the Fox had the last word"),
    (Bond.fellow_victims, "the Bear betrayed them both"),
    (Bond.accomplices, "both betrayed the Bear"),
    (Bond.avenged, "the Bear betrayed the Hare, and the Fox betrayed the Bear"),
    (Bond.at_odds, "the Fox betrayed the Hare’s friend, the Bear"),
    (Bond.divided, "the Hare was friendly with the Bear, who betrayed the Fox"),
    (Bond.mutual_friend, "a friend of the Bear"),
    (Bond.distant, "the Fox landed more than two places ahead"),
  )

  expect history(Verdict { bond, first: :fox, second: :hare, third: :bear, verses: [] })
    .contains(words)
}

test "every forecast speaks of both people" (bond: Bond) {
  words = forecast(bond, "Ana", "Zed")
  expect words.contains("Ana") and words.contains("Zed")
  expect not words.starts_with("Ana") and not words.starts_with("Zed")
}

// The whole reading after these events, for a Fox called Foxy and a Hare called Harry.
fn reading_after(events: [Event]) -> Text {
  almanac = almanac_of(events)
  foxy = Person { name: "Foxy", year: "{almanac.cycle.year_of(:fox, 1980)}" }
  harry = Person { name: "Harry", year: "{almanac.cycle.year_of(:hare, 1980)}" }
  pair = pair_of(almanac, foxy, harry) else panic("both years are given")
  bond = pair.verdict.bond
  "{title(bond)} | {history(pair.verdict)} | {forecast(bond, pair.first.name, pair.second.name)}"
}

fn says(reading: Str, phrases: [Str]) -> Bool { phrases.all(phrase => reading.contains(phrase)) }

test "a reading gives two who met the parts that their animals played" {
  (fox_helps, fox_wrongs) = (finds(:fox, :rescue, :hare), finds(:fox, :abandon, :hare))
  (hare_helps, hare_wrongs) = (finds(:hare, :rescue, :fox), finds(:hare, :abandon, :fox))
  expect says(reading_after(hare_helps + fox_helps), [
    "Sworn Friends",
    "were each good to the other",
    "When Foxy calls",
    "Harry will answer",
  ])
  expect says(reading_after(hare_helps), [
    "The Giver and the Grateful",
    "The Hare was good to the Fox",
    "Harry who drives",
    "Foxy who keeps meaning to",
  ])
  expect says(reading_after(fox_wrongs + fox_helps), [
    "Broken and Mended",
    "from the Fox to the Hare",
    "Foxy will turn up with soup",
    "Harry will open the door",
  ])
  expect says(reading_after(fox_helps + hare_wrongs), [
    "Sweet, Then Sour",
    "the Hare betraying the Fox",
    "Harry gets a better offer",
    "Foxy hears about it",
  ])
  expect says(reading_after(fox_wrongs), [
    "An Old Grudge",
    "The Fox betrayed the Hare",
    "Harry will never quite trust Foxy",
  ])
  expect says(reading_after(fox_wrongs + hare_wrongs), [
    "A Proper Feud",
    "the Hare had the last word",
    "Whatever Foxy does, Harry will do back",
  ])
}

test "a reading gives two who never met the parts that they had toward a third" {
  (fox_wrongs, hare_wrongs) = (finds(:fox, :abandon, :bear), finds(:hare, :abandon, :bear))
  (fox_is_wronged, hare_is_wronged) = (finds(:bear, :abandon, :fox), finds(:bear, :abandon, :hare))
  (fox_is_helped, hare_is_helped) = (finds(:bear, :rescue, :fox), finds(:bear, :rescue, :hare))
  expect says(reading_after(fox_is_wronged + hare_is_wronged), [
    "United in Complaint",
    "the Bear betrayed them both",
    "can’t stand the same person",
  ])
  expect says(reading_after(fox_wrongs + hare_wrongs), [
    "Thick as Thieves",
    "they both betrayed the Bear",
    "Somebody else will get the bill",
  ])
  expect says(reading_after(hare_wrongs + fox_is_wronged), [
    "My Enemy’s Enemy",
    "the Bear betrayed the Fox, and the Hare betrayed the Bear",
    "Harry will say the rude thing that Foxy has been longing",
  ])
  expect says(reading_after(fox_wrongs + hare_is_helped), [
    "How Could You?",
    "the Fox betrayed the Hare’s friend",
    "if Harry hadn’t heard what Foxy did",
  ])
  expect says(reading_after(hare_is_wronged + fox_is_helped), [
    "Divided Loyalties",
    "the Fox was friendly with the Bear, who betrayed the Hare",
    "baffle Harry that Foxy is still friends",
  ])
  expect says(reading_after(fox_is_helped + hare_is_helped), [
    "A Friend in Common",
    "both made a friend of the Bear",
    "really must meet",
  ])
}

test "a reading of strangers has the one who landed first in the lead" {
  // The order begins Elk, Hare, Bear, Fox, unless the Hare has to struggle out of the mud.
  expect says(reading_after([:swim]), [
    "Friendly Rivals",
    "the Fox landed within two places of the Hare",
    "Whatever Harry takes up, Foxy will take up a week later",
  ])
  expect says(reading_after([:snag(:hare), :struggle(:hare), :swim]), [
    "A Clean Slate",
    "the Fox landed more than two places ahead",
    "Foxy will always be waiting for Harry",
  ])
}

test "strangers who finish level are parted only by their places" {
  // The Fox, the Badger, the Tortoise and the Boar all swim 10, and land in that order.
  expect history(verdicts.verdict(almanac_of([:swim]), :boar, :fox))
    == "Nothing passed between the Fox and the Boar, and the Fox landed more than two places ahead."
}

test "a reading by landings gives the gap in places, and the finish bears it out" (
  hero: Animal,
  seed: u32,
) {
  almanac = Almanac(random_race(hero, seed).chronicle, 2027)
  for rank, early in almanac.cycle.order {
    for between, late in almanac.cycle.order[rank + 1..] {
      words = history(verdicts.verdict(almanac, early, late))
      if not words.contains("landed") { continue }
      expect words.contains(
        if between < 2 {
          "the {late.title} landed within two places of the {early.title}."
        } else {
          "the {early.title} landed more than two places ahead."
        }
      )
    }
  }
}
