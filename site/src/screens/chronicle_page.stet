// The whole race, verse by verse.
import ../rules/chronicle { Chronicle }
import ../words/verses
import ./verse { Citations }

pub view ChroniclePage(chronicle: Chronicle, on.cite: Int) {
  <header>
    <h2>"The Chronicle"</h2>
    <button class="primary" on.click={on.cite(0)}>"See it from the start"</button>
  </header>
  for place, lines in by_place(chronicle) key place {
    <h3>{place}</h3>
    <Citations chronicle={chronicle} cited={lines} on.cite={on.cite(value)}/>
  }
}

fn by_place(chronicle: Chronicle) -> Map<Text, List<Int>> {
  var parts = Map<Text, List<Int>>()
  for verse in 0..chronicle.verses.size {
    parts.get_or_insert(verses.place(chronicle, verse), []).push(verse)
  }

  parts
}
