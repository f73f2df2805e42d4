import test_tabs { BrowserTab, css, open_tab, role }
import ./known_race

with test_tabs

// In this race the Boar and the Bear begin in the mud.
const start = "/?race=2027-otter-7"

fn pick(tab: BrowserTab, animal: Str) { tab.click(css(".swimmer[data-animal={animal}]")) }

test "each choice says what it gains and what it makes of you" {
  tab = open_tab(start)
  expect tab.is_visible("You dread this water. You’ll swim 7 lengths here.")

  // With an Otter aboard the Elk swims 13, and the Fox, the Badger and the Tortoise swim 9.
  expect tab.texts(css(".kind-ride b")) == ["Ride the Elk", "Ride the Fox", "Ride the Badger"]
  expect tab.texts(css(".kind-ride small"))[0] == "+6 lengths · makes you resourceful"
  expect tab.texts(css(".kind-help b"))[..2] == ["Rescue the Boar", "Rescue the Bear"]
  expect tab.texts(css(".kind-help small"))[0] == "−1 length · makes you brave"
  expect tab.texts(css(".kind-abandon small"))[0] == "+2 lengths · makes you driven"
}

test "a rider can sit tight, get off with thanks or spring off" {
  tab = open_tab(start)
  tab.click("Ride the Elk")
  expect tab.count(css(".hero.riding")) == 1
  tab.click("Skip ahead")
  expect tab.is_visible("Sit tight") and tab.is_visible("Thank the Elk and get off")
  expect tab.texts(css(".kind-ride b")).has("Thank the Elk and get off")

  // The Elk dreads the Reeds, and has the Frog aboard too, so it swims 8 less 2.
  expect tab.texts(css(".prompt b")) == ["The Elk will carry you 6 lengths here."]
  tab.click("Spring off the Elk")
  expect tab.texts(role(:status))
    == ["The Otter sprang off the Elk’s head, and the Elk went under."]
  expect tab.count(css(".hero.riding")) == 0
}

test "picking an animal shows all that can be done with it, and why not the rest" {
  tab = open_tab(start)
  pick(tab, "hare")
  expect tab.texts(css(".offer b")) == ["Carry the Hare", "Push the Hare ahead"]
  expect tab.is_visible("The Hare can’t bear your weight.")
  tab.click("Show everyone")
  expect tab.is_visible("Ride the Elk")
}

test "picking the same animal again, or your own, shows everyone" {
  tab = open_tab(start)
  pick(tab, "hare")
  expect tab.is_visible("Show everyone") and not tab.is_visible("Swim straight on")
  pick(tab, each("hare", "otter"))
  expect tab.is_visible("Swim straight on") and not tab.is_visible("Show everyone")
}

test "an animal that you left behind remembers it" {
  tab = open_tab(start)
  pick(tab, "bear")
  tab.click("Leave the Bear stuck")
  tab.click("Skip ahead")
  expect tab.is_visible("Swim straight on")
  pick(tab, "bear")
  expect tab.has_text(css(".prompt"), "Bitter toward you") and not tab.is_visible("Ride the Bear")
}

test "an animal that you rescued remembers that too" {
  tab = open_tab("{start}-rescue.bear")
  pick(tab, "bear")
  expect tab.has_text(css(".prompt"), "Grateful to you.")
  pick(tab, "boar")
  expect not tab.has_text(css(".prompt"), "Grateful to you.")
}

test "each button makes the move that it names" {
  riding = "{start}-ride.elk"
  carrying = "{riding}-spring.elk-rescue.mouse"
  (so_far, label, move) = each(
    (start, "Ride the Elk", "ride.elk"),
    (start, "Carry the Hare", "carry.hare"),
    (start, "Push the Hare ahead", "push.hare"),
    (start, "Rescue the Bear", "rescue.bear"),
    (start, "Leave the Bear stuck", "abandon.bear"),
    (riding, "Thank the Elk and get off", "thank.elk"),
    (riding, "Spring off the Elk", "spring.elk"),
    (carrying, "Tip the Duck off", "ditch.duck"),
  )

  tab = open_tab(so_far)
  pick(tab, move.cut('.').1 else "")
  tab.click(label)
  expect tab.address() == "{so_far}-{move}"
}

test "you may choose to ride an animal that betrayed you" {
  // The Boar's last deed to the Fox was to abandon it, but the Fox has since given it a push.
  tab = open_tab(known_race.fox_last_stretch)
  pick(tab, "boar")
  tab.click("Ride the Boar")
  expect tab.texts(css(".so-far li"))[0] == "VI.4 The Fox climbed onto the Boar’s back."
  expect tab.address() == known_race.fox_finished
}

test "the warning about the Rapids comes true" {
  tab = open_tab("{start}-swim-swim")
  expect tab.has_text(css(".peril"), "you’ll find out who your friends are")
  tab.click("Swim straight on")
  tab.click("Skip ahead")
  expect tab.is_visible("The Otter was swept in among the rocks.") and tab.count(css(".peril")) == 0
}

test "a carrier is told its load, and can't ride until it's rid of it" {
  // The Duck climbed on in the Rapids, and weighs 2 stone, which costs a length.
  tab = open_tab("{start}-ride.elk-spring.elk-rescue.mouse")
  expect tab.is_visible("You carry 2 of the 3 stone you can bear. You’ll swim 9 lengths here.")
  expect tab.texts(css(".kind-ride p")) == ["Not with a rider on your back."]
  expect tab.texts(css(".kind-abandon b"))[0] == "Tip the Duck off"
  expect tab.texts(css(".kind-abandon small"))[0] == "+3 lengths · makes you ruthless"
  pick(tab, "bear")
  expect tab.has_text(css(".prompt"), "Weighs 6 stone, and carries 2 of the 6 it can bear.")
}

test "after two betrayals, the warning says that word has got round" {
  tab = open_tab("{start}-ride.elk-spring.elk-abandon.mouse")
  tab.click(css(".prompt button"))
  tab.click("Skip ahead")
  expect tab.has_text(css(".peril"), "only a friend would come")
}

test "a rider whose carrier is stuck is told what sitting tight will cost" {
  // With the Duck aboard the Tortoise swims 9, less 4 for the net. The Duck swims 13 by itself.
  tab = open_tab("/?race=2027-duck-4-ride.tortoise")
  pick(tab, "tortoise")
  expect tab.texts(css(".offer")) == [
    "Thank the Tortoise and get off +8 lengths · makes you gracious",
    "Get off and rescue the Tortoise +7 lengths · makes you loyal",
    "Spring off the Tortoise +11 lengths · makes you cunning",
  ]
  tab.click("Show everyone")
  expect tab.texts(css(".prompt b"))
    == ["The Tortoise is stuck. It will carry you 5 lengths here, or 9 if someone frees it."]
}

test "a ride through the Rapids is worth the lengths that being caught would cost" {
  // The Otter swims 13, less 4 for the rocks. The Badger would take it 12 further on.
  tab = open_tab("{start}-swim-swim")
  expect tab.texts(css(".kind-ride .offer"))
    .has("Ride the Badger +3 lengths · makes you resourceful")
  expect tab.texts(css(".prompt b"))
    == ["You love this water. You’ll swim 9 lengths here, or 13 if someone frees you."]
}

const duck_on_bear = "/?race=2027-duck-700-ride.fox-spring.fox-ride.bear"

test "a rider's buttons say that it will get off, and so does the verse" {
  tab = open_tab(duck_on_bear)
  offered = tab.texts(css(".offer"))
  expect offered.has("Get off and rescue the Mouse +1 length · makes you brave")
  expect offered.has("Get off and ride the Elk +7 lengths · makes you resourceful")
  tab.click("Get off and rescue the Mouse")
  told = tab.texts(css(".so-far li"))
  expect told[0] == "IV.4 The Duck got off the Bear and freed the Mouse from the driftwood."
  expect told.has("II.8 The Hedgehog got off the Elk and freed the Otter from the net.")
}

test "getting off for a rescue is no deed between the rider and the animal that it left" {
  tab = open_tab("{duck_on_bear}-rescue.mouse-swim-swim")
  years = ["Duck", "Bear"].map(name => tab.texts(css(".wheel button[aria-label^={name}]"))[0])
  tab.click("Read it for two friends")
  tab.type("First person’s birth year", years[0])
  tab.type("Second person’s birth year", years[1])
  expect tab.texts(css(".grounds .verse")) == ["III.4 The Duck climbed onto the Bear’s back."]
}

test "a change of mounts names both of them" {
  tab = open_tab("/?race=2027-mouse-708-ride.elk-spring.elk-ride.hare")
  pick(tab, "otter")
  tab.click("Get off and ride the Otter")
  expect tab.address() == "/?race=2027-mouse-708-ride.elk-spring.elk-ride.hare-ride.otter"
  expect tab.texts(css(".so-far li"))[0]
    == "IV.4 The Mouse got off, and left the Hare for the Otter’s back."
}
