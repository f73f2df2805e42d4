import random
import test_tabs { css, open_tab, role }
import ./known_party { add }
import ./known_race

with test_tabs

// All that's shown of four guests: the first screen, each reading, their chapter and an undo offer.
fn everything_shown(names: [Text], browser: Str) -> List<Text> {
  tab = open_tab("/", browser: browser)
  for i, year in [1990, 1989, 1994, 2002] { add(tab, ["{names[i]} {year}"]) }
  var screens: List<Text> = [tab.screen()]
  tab.visit(known_race.fox_finished)
  for number in 1..=6 {
    tab.click(role(:tab, "The party"))
    tab.click(css(".pairs li:nth-child({number}) button"))
    screens.push(tab.screen())
  }

  tab.click(role(:tab, "The party"))
  screens.push(tab.screen())
  tab.click("Remove {names[0]}")
  screens + [tab.screen()]
}

// Marks have no capitals to change, so they show where each name belongs.
test "wherever a name is shown, it's just as it was typed" {
  var rng = random.new(each(0..4))
  (initials, letters) = (["a", "Z", "é", "Ж"], ["n", "N", " d", " D", "ß", "İ", "ǆ", "’o", "-x"])
  var names = initials.map(initial => "{initial}{rng.sample(letters, 4).join("")}")
  rng.shuffle(edit names)
  marks = ["§1", "§2", "§3", "§4"].map(mark => Text(mark))

  shown = everything_shown(names, "names")
  for i, marked in everything_shown(marks, "marks") {
    expect marked.contains("§")
    var expected = marked
    for guest, mark in marks { expected = expected.replace(mark, names[guest]) }
    expect shown[i] == expected
  }
}
