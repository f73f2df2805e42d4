// Opens the almanac at the party or the reading that its link holds, or else at "The years".
import ../opened_link
import ../rules/almanac { Almanac }
import ../rules/animals { Animal }
import ../rules/person { pair_of }
import ./book { Book }
import ./chapter { Chapter }
import ./pair_page

pub view BookAtLink(almanac: Almanac, hero: Animal) {
  var people = opened_link.people_to_read()
  var opens_at = if opened_link.has_party {
    Chapter.party
  } else if @people.0.year.is_empty() {
    Chapter.years
  } else {
    Chapter.pair
  }

  // On a phone, the party and the verdict are below the wheel.
  task show_what_is_linked {
    await next_draw()
    if @opens_at == :party {
      book.scroll_to_pages()
    } else if pair_of(almanac, @people.0, @people.1) is not none {
      pair_page.scroll_to_verdict()
    }
  }

  <Book almanac={almanac} hero={hero} opens_at={@opens_at} people={@people}/>
}
