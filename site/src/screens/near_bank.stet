// The first screen, where the player chooses an animal.
import ../art/faces { Portrait }
import ../art/scenery { Scenery }
import ../rules/animals { Animal }
import ./guest_editor { GuestEditor }
import ./past_races { PastRaces }

pub view NearBank(has_bad_link: Bool, on.start: Animal) {
  var chosen = Animal.otter

  <main class="near-bank">
    <div class="view"><Scenery stretch={:shallows} is_calm={true}/></div>
    <header>
      <h1>"The Race That Named Years"</h1>
      <p>
        "The Moon had twelve years and no names for them, so she called a race. "
        "Whom you ride, help or abandon in the river will be the character of everyone born in "
        "your year. Then read the zodiac that you caused, for any two friends."
      </p>
      if has_bad_link {
        <p class="bad-link" role="alert">
          "That link doesn’t hold a race that could have been run. Ask for it again, or run your own."
        </p>
      }
    </header>
    <div class="line-up" role="group" aria-label="Choose your animal">
      for animal in Animal.all {
        <button class="plain" aria-pressed={animal == @chosen} on.click={@chosen = animal}>
          <Portrait animal={animal}/>
          <span>{animal.title}</span>
        </button>
      }
    </div>
    <section class="entrant">
      <Facts animal={@chosen}/>
      <button class="primary" on.click={on.start(@chosen)}>"Race as the {@chosen.title}"</button>
    </section>
    <section class="your-party">
      <h2>"Your party"</h2>
      <p>"Enter your friends once, if you like, and every race will read them and seat them."</p>
      <GuestEditor/>
    </section>
    <PastRaces/>
  </main>
}

view Facts(animal: Animal) {
  <dl class="facts">
    <div><dt>"Weighs"</dt><dd>"{animal.weight} stone"</dd></div>
    <div><dt>"Can bear"</dt><dd>"{animal.bears} stone"</dd></div>
    <div><dt>"Loves"</dt><dd>{animal.loves.title}</dd></div>
    <div><dt>"Dreads"</dt><dd>{animal.dreads.title}</dd></div>
  </dl>
}
