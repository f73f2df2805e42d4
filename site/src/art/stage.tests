import test_tabs { BoundingBox, BrowserTab, css, open_blank_tab }
import ../rules/tale { Tale }

with test_tabs

// Something that's drawn for an animal, and where it is on the screen.
data Part { animal: Animal, box: BoundingBox }

fn parts(tab: BrowserTab, selector: Str) -> List<Part> {
  var found = List<Part>()
  for animal in Animal.all {
    target = css(".swimmer[data-animal={animal.name}] {selector}")
    if not tab.is_visible(target) { continue }
    for box in tab.bounding_boxes(target) { found.push(Part { animal, box }) }
  }

  found
}

fn gap(one: BoundingBox, another: BoundingBox) -> F64 {
  across = max(0.0, max(one.x - another.x - another.width, another.x - one.x - one.width))
  down = max(0.0, max(one.y - another.y - another.height, another.y - one.y - one.height))
  (across * across + down * down).sqrt()
}

fn is_inside(box: BoundingBox, frame: BoundingBox) -> Bool {
  frame.x <= box.x
    and box.x + box.width <= frame.x + frame.width
    and frame.y <= box.y
    and box.y + box.height <= frame.y + frame.height
}

fn expect_readable(tab: BrowserTab, river: River) {
  frame = tab.bounding_box(css(".stage"))
  (faces, eyes) = (parts(tab, ".face"), parts(tab, ".eye"))
  labels = parts(tab, "> span")
  expect faces.size == 12 and eyes.size == 24
  for eye in eyes {
    expect is_inside(eye.box, frame)
    expect not labels.any(label => label.box.overlaps(eye.box))
    expect not faces.any(face => face.animal != eye.animal and face.box.overlaps(eye.box))
  }

  for i, label in labels {
    expect is_inside(label.box, frame) and label.box.height >= 12.0
    expect not labels[..i].any(other => other.box.overlaps(label.box))
  }

  // A label is beside its own animal's face, and nearer to that than to any face in another party.
  for label in labels {
    own = faces[Int(label.animal)].box
    expect gap(label.box, own) < own.height / 2.0
    for face in faces {
      is_same_party = river.swimmer_for(face.animal) == river.swimmer_for(label.animal)
      if not is_same_party { expect gap(label.box, face.box) > gap(label.box, own) }
    }
  }
}

// Opens a race at its next move, and gives the river as it is there.
fn open_race(tab: BrowserTab, code: Str) -> River {
  tab.visit("/?race={code}")
  (Tale.parse(code)?.race() else panic("that race can't be run")).chronicle.river()
}

fn window_of(width: Int, height: Int) -> BrowserTab {
  tab = open_blank_tab()
  tab.resize(width, height)
  tab
}

test "a pack on a phone shows twelve faces, ten places and who is crying out" {
  set_time_limit(120s)
  tab = window_of(390, 800)
  expect_readable(tab, open_race(tab, "2027-boar-4242-swim-swim"))
  expect parts(tab, ".rank").size == 10
  expect parts(tab, ".cry").map(cry => cry.animal) == [Animal.frog, :badger]
}

test "You is clear of the Hare's ears" {
  set_time_limit(120s)
  tab = window_of(390, 800)
  expect_readable(tab, open_race(tab, "2027-mouse-5"))
  you = tab.bounding_box(css(".hero .name"))
  expect not you.overlaps(tab.bounding_box(css(".swimmer[data-animal=hare] .face")))
}

test "a cry is off the next face, and a rider can be seen, on any screen" {
  set_time_limit(120s)
  (width, height) = each((360, 740), (800, 390), (1200, 900), (1280, 600))
  tab = window_of(width, height)
  river = open_race(tab, "2027-duck-700-ride.fox-spring.fox-ride.bear")
  expect_readable(tab, river)
  cry = tab.bounding_box(css(".swimmer[data-animal=boar] .cry"))
  expect not cry.overlaps(tab.bounding_box(css(".swimmer[data-animal=hare] .face")))

  // Picking shows a name. These are your carrier, a fellow rider and an animal that's crying out.
  for picked in ["bear", "tortoise", "boar"] {
    tab.click(css(".swimmer[data-animal={picked}]"))
    expect tab.count(css(".swimmer.lit")) == 2
    expect_readable(tab, river)
  }
}

test "a back with four riders shows them all" {
  set_time_limit(120s)
  tab = window_of(390, 800)
  river = open_race(tab, "2027-elk-610-carry.mouse")
  expect river.riders_of(:elk).size == 4
  tab.click(css(".swimmer[data-animal=mouse]"))
  expect tab.texts(css(".lit .name")) == ["Mouse", "You"]
  expect_readable(tab, river)
}

test "a rider's You is nearer to it than to the chin in the lane above" {
  set_time_limit(120s)
  tab = window_of(390, 800)
  expect_readable(tab, open_race(tab, "2027-otter-77-ride.elk-ride.tortoise-ride.badger"))
}

test "a name in the lowest lane is whole while its verse is told" {
  set_time_limit(120s)
  tab = window_of(1280, 800)
  tab.visit("/?race=2027-duck-700-ride.fox-spring.fox-ride.bear")
  tab.click("Get off and ride the Elk")
  elk = tab.bounding_box(css(".swimmer[data-animal=elk]"))
  expect tab.bounding_boxes(css(".swimmer")).all(box => box.y <= elk.y)
  name = tab.bounding_box(css(".swimmer[data-animal=elk] .name"))
  expect is_inside(name, tab.bounding_box(css(".stage")))
}
