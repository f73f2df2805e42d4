// The address holds the race, so a reload loses nothing and a link shows a friend the same one.
import router
import time
import ./rules/almanac { Almanac }
import ./rules/animals { Animal }
import ./rules/race { Move }
import ./rules/tale { Tale, Year }
import ./shelf

pub live code = router.query("race")
pub live tale = if @code is some(code) { Tale.parse(code) } else { none }
pub live race = @tale?.race()

pub live almanac = if @tale is some(tale) and @race is some(race) and race.is_over {
  Almanac(race.chronicle, tale.year)
} else {
  none
}

// A link that differs only after its # is opened without loading the page. So is the very same
// link, which doesn't even change the address. This counts those, along with Back and Forward.
pub var visits = 0

task count_visits {
  loop {
    await Window.wait_for(["popstate"])
    @visits += 1
  }
}

pub fn link_to(tale: Tale) -> Href { "?race={tale.code()}" }

pub fn start(hero: Animal) {
  year = Year.of(time.date(Clock.now()).year) else panic("the clock is centuries out")
  router.push(link_to(Tale { year, hero, seed: u32(Random.below(1_000_000)) }))
}

// A move replaces the address, so Back leaves the race and can't take a betrayal back.
pub fn play(move: Move) {
  so_far = @tale else return
  longer = Tale { ..so_far, moves: so_far.moves + [move] }
  shelf.put(longer, so_far)
  router.replace(link_to(longer))
}

// Leaves only the race in the address, so that a reload doesn't bring back a link's guests.
pub fn drop_people() {
  if @tale is some(tale) { router.replace(link_to(tale)) }
}
