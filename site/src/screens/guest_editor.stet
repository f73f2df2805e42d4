// Where guests are added, corrected and removed.
import icons { Icon }
import widgets/dialog
import ../guest_list
import ../removals
import ../rules/party { Guest, Party, Refusal, Removal }
import ../rules/person { Person }
import ../words/parties

pub view GuestEditor() {
  var correcting: Guest? = none

  fn remove(name: Str) {
    guest_list.remove(name)
    Window.scroll_into_view("undo-offer")
  }

  <div class="guest-editor" tabindex="-1">
    // This is over the list, so that "Undo" stays under the pointer as the guests come back.
    <div aria-live="polite">
      if removals.latest is some(removal) { <UndoOffer removal={removal}/> }
    </div>
    if not guest_list.mine.guests.is_empty() {
      <ol class="guests" aria-label="Guests">
        for guest in guest_list.mine.guests key guest.name {
          <li>
            <span class="who"><bdi>{guest.name}</bdi>" "<small>{guest.year}</small></span>
            <button class="plain" aria-label="Correct {guest.name}" on.click={@correcting = guest}>
              <Icon name={icons.pencil}/>
            </button>
            <button class="plain" aria-label="Remove {guest.name}" on.click={remove(guest.name)}>
              <Icon name={icons.x}/>
            </button>
          </li>
        }
      </ol>
    }
    <AddForm/>
    if @correcting is some(guest) {
      <Correction seen={guest} on.close={@correcting = none}/>
    }
  </div>
}

// Why a change was refused, with the party as it was then, and any removal that was being undone.
data Refused { reason: Text, party: Party, removal: Removal? = none }

// A reason may not be true once those have changed, as when room has been made, so it's only shown
// while they're as they were.
view ReasonWhileTrue(refused: Refused?, removal: Removal? = none) {
  if refused is some(it) and it.party == guest_list.mine and it.removal == removal {
    <Reason text={it.reason}/>
  }
}

view UndoOffer(removal: Removal) {
  var refused: Refused? = none

  // Without "Skip", a refused removal would block those before it, and whoever was removed to make
  // room would be the first to come back. So it outlasts the reason, until an "Undo" works.
  live can_skip = @refused is not none

  fn undo() {
    guest_list.undo() catch e {
      @refused = Refused { reason: parties.reason_not_undone(e), party: guest_list.mine, removal }
      Window.scroll_into_view("undo-offer")
      return
    }

    @refused = none
  }

  <div id="undo-offer" class="undo-offer">
    <p class="who">"You removed "<bdi>{removal.guest.name}</bdi>"."</p>
    // The key stops a double click from skipping two.
    if @can_skip {
      <button class="second" key={removal} on.click={removals.drop_latest()}>"Skip"</button>
    }
    <button class="second" on.click={undo()}>"Undo"</button>
    <ReasonWhileTrue refused={@refused} removal={removal}/>
  </div>
}

view AddForm() {
  var typed = Person {}
  var refused: Refused? = none

  fn add() {
    guest_list.add(@typed) catch e {
      @refused = Refused { reason: parties.reason(e), party: guest_list.mine }
      return
    }

    (@typed, @refused) = (Person {}, none)
    Window.focus("new-guest")
  }

  <form on.submit={add()}>
    <GuestFields typed={edit @typed} whose="New guest’s" id="new-guest"/>
    <button class="primary">"Add guest"</button>
    <ReasonWhileTrue refused={@refused}/>
  </form>
}

view Correction(seen: Guest, on.close) {
  var typed = seen.person()
  var refusal: Refusal? = none

  fn save() {
    guest_list.correct(seen, @typed) catch e {
      @refusal = e
      return
    }

    on.close()
  }

  <dialog.Dialog class="correction" aria-label="Correct a guest" on.close={on.close()}>
    <h2>"Correct a guest"</h2>
    <form on.submit={save()}>
      <GuestFields typed={edit @typed} whose="Corrected" id="corrected-guest"/>
      if @refusal is some(found) { <Reason text={parties.reason(found)}/> }
      <footer>
        <button type="button" on.click={on.close()}>"Cancel"</button>
        <button class="primary">"Save"</button>
      </footer>
    </form>
  </dialog.Dialog>
}

// The name has no maxlength, which would cut a pasted one short without saying why.
view GuestFields(edit typed: Person, whose: Str, id: HtmlName) {
  <label class="field">
    "Name"
    <input id={id} aria-label="{whose} name" autocomplete="off" value={edit @typed.name}/>
  </label>
  <label class="field">
    "Birth year"
    <input
      aria-label="{whose} birth year"
      inputmode="numeric"
      autocomplete="off"
      value={edit @typed.year}
    />
  </label>
}

view Reason(text: Str) {
  <p class="refusal" role="alert">{text}</p>
}
