// What's said over a party that came by link, with "Keep this party" and the question that it asks.
import widgets/dialog
import ../address
import ../guest_list
import ../rules/party { Party }

pub view LinkNotice(party: Party) {
  var is_unsaved = false

  action keep(linked: Party) {
    skip if running

    @is_unsaved = false
    if guest_list.has_guests() {
      is_sure = await dialog.confirm(
        "Replace your party?",
        detail: "The guests that you have now will be removed.",
        accept: "Replace my party",
        is_destructive: true,
      )

      if not is_sure { return }
    }

    if guest_list.replace_with(linked) { address.drop_people() } else { @is_unsaved = true }
  }

  <p class="notice">"This party came by link. Your own hasn’t been changed."</p>
  if @is_unsaved {
    <p class="notice" role="alert">
      "This party couldn’t be saved, because the browser’s storage is full or blocked."
    </p>
  }
  <p class="buttons">
    <button class="primary" on.click={keep(party)}>"Keep this party"</button>
    <ShowMine/>
  </p>
  <dialog.ConfirmDialog/>
}

pub view DamagedLinkNotice() {
  <p class="notice" role="alert">
    "This link’s party is damaged, so it can’t be shown. Ask for the link again."
  </p>
  <p class="buttons"><ShowMine/></p>
}

view ShowMine() {
  <button class="second" on.click={address.drop_people()}>"Show my party"</button>
}
