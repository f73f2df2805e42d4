// The almanac's title and its wheel, which lights the animals that the open chapter is about.
import ../art/wheel { Wheel }
import ../on_show
import ../rules/almanac { Almanac }
import ../rules/animals { Animal }
import ../rules/person { Pair, Person }
import ./chapter { Chapter }

// `shown` is the animal in "The years", and `people` and `pair` are those in "Read for two".
pub view Frontispiece(
  almanac: Almanac,
  chapter: Chapter,
  shown: Animal,
  people: List<Person>,
  pair: Pair?,
  on.pick: Animal,
) {
  live signs = people.filter_map(person => person.animal(almanac.cycle))
  live guest_signs = on_show.party.guests.map(guest => almanac.cycle.animal_of(guest.year))
  live lit: List<Animal> = match chapter {
    :years => [shown]
    :pair => if pair is some(found) { found.verdict.cast() } else { @signs }
    :party => Animal.all.filter(animal => @guest_signs.has(animal))
    :race => []
  }

  <div class="frontispiece">
    <h1 tabindex="-1" autofocus>"The Almanac of {almanac.cycle.first_year}"</h1>
    <Wheel almanac={almanac} lit={@lit} on.pick={on.pick(value)}/>
    <p class="legend">
      <span class="warm">"parted as friends"</span>
      <span class="bitter">"parted badly"</span>
    </p>
  </div>
}
