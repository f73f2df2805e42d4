import site
import widgets/dialog
import widgets/toasts
import ./address
import ./guest_list
import ./rules/almanac { Almanac }
import ./rules/race { Race }
import ./screens/book_at_link { BookAtLink }
import ./screens/crossing { Crossing }
import ./screens/near_bank { NearBank }
import ./sharing { BrowserCopier, Copier }

with Copier = BrowserCopier {}

const config = site.Config { base: "./" }

// Wherever the page replaces the saved party, it has found no guests there, or has been told yes.
claim before guest_list.replace_with(_) {
  guest_list.has_guests returned false or dialog.confirm returned true
}

view Page() {
  <div class="dark">
    if address.tale is some(tale) and address.race is some(race) {
      <Story
        key={(tale.year, tale.hero, tale.seed, address.visits)}
        race={race}
        almanac={address.almanac}
      />
    } else {
      <NearBank has_bad_link={address.code is not none} on.start={address.start(value)}/>
    }
    <toasts.ToastList/>
  </div>
}

// A race that's over when it's opened goes straight to its almanac. One that ends here is watched
// to the far bank first.
view Story(race: Race, almanac: Almanac?) {
  var is_reading = race.is_over

  <header class="masthead">
    <a class="name" href="?">"The Race That Named Years"</a>
    if @is_reading {
      <nav>
        <button class="second" on.click={sharing.share_almanac()}>"Copy link"</button>
        <a class="button second" href="?">"Run a new race"</a>
      </nav>
    }
  </header>
  if @is_reading and almanac is some(book) {
    <BookAtLink key={address.code} almanac={book} hero={race.hero}/>
  } else {
    <Crossing
      race={race}
      almanac={almanac}
      on.move={address.play(value)}
      on.finish={@is_reading = true}
    />
  }
}
