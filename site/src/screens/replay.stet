// The river as it was at a cited verse, from where the race can be watched again.
import icons { Icon }
import widgets/dialog
import ../art/stage { Stage }
import ../rules/chronicle { Chronicle }
import ../words/verses

pub view Replay(chronicle: Chronicle, from: Int, on.close) {
  var verse = from
  var is_playing = false

  live last = chronicle.verses.size - 1
  live latest = chronicle.verses[@verse]

  task play {
    run while @is_playing

    await sleep(700ms)
    while @verse < @last {
      @verse += 1
      await sleep(verses.time_to_read(@latest))
    }

    @is_playing = false
  }

  fn go_to(target: Int) {
    @is_playing = false
    @verse = target.clamp(0, @last)
  }

  fn play_or_pause() {
    if not @is_playing and @verse == @last { @verse = 0 }
    @is_playing = not @is_playing
  }

  <dialog.Dialog class="replay" aria-label="The race, seen again" on.close={on.close()}>
    <div class="heading">
      <h2>"Verse {verses.number(chronicle, @verse)}, at {verses.place(chronicle, @verse)}"</h2>
      <button class="second" on.click={on.close()}>"Close"</button>
    </div>
    <div class="picture">
      <Stage chronicle={chronicle} told={@verse + 1} spotlight={stage.cast(@latest)}/>
    </div>
    <p role="status">{verses.text(chronicle, @verse)}</p>
    <div class="controls">
      <button class="primary" autofocus on.click={play_or_pause()}>
        if @is_playing { "Pause" } else { "Play" }
      </button>
      <button class="second icon" aria-label="Verse before" on.click={go_to(@verse - 1)}>
        <Icon name={icons.chevron_left}/>
      </button>
      <input
        type="range"
        aria-label="Verse"
        aria-valuetext={verses.number(chronicle, @verse)}
        min="0"
        max={@last}
        value={@verse}
        on.input={go_to(value)}
      />
      <button class="second icon" aria-label="Verse after" on.click={go_to(@verse + 1)}>
        <Icon name={icons.chevron_right}/>
      </button>
    </div>
  </dialog.Dialog>
}
