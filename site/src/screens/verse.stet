import icons { Icon }
import ../rules/chronicle { Chronicle }
import ../words/verses

// One verse and its number, which is colored if it tells of a kindness or a betrayal.
pub view Verse(chronicle: Chronicle, verse: Int) {
  live act = chronicle.act_at(verse)

  <span
    class="verse"
    class.kindness={@act?.deed.is_betrayal == false}
    class.betrayal={@act?.deed.is_betrayal == true}
  >
    <b>{verses.number(chronicle, verse)}</b>
    " "
    <span>{verses.text(chronicle, verse)}</span>
  </span>
}

// The verses that something in the almanac rests on. Pressing one shows the moment that it tells
// of.
pub view Citations(chronicle: Chronicle, cited: List<Int>, on.cite: Int) {
  <ul class="citations">
    for verse in cited {
      <li>
        <button class="plain" on.click={on.cite(verse)}>
          <Verse chronicle={chronicle} verse={verse}/><Icon name={icons.eye}/>
        </button>
      </li>
    }
  </ul>
}
