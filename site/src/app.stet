import site
import ./address
import ./screens/crossing { Crossing }
import ./screens/near_bank { NearBank }

const config = site.Config { base: "./" }

view Page() {
  <div class="dark">
    if address.race is some(race) {
      <header class="masthead"><a href="?">"The Race That Named Years"</a></header>
      <Crossing race={race} chronicle={race.chronicle} on.move={address.play(value)}/>
    } else {
      <NearBank on.start={address.start(value)}/>
    }
  </div>
}
