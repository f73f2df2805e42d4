// What's said over a party that came by link, with "Keep this party" and the question that it asks.
import widgets/dialog
import ../guest_list
import ../rules/party { Party }
import ../sharing

pub view LinkNotice(party: Party?) {
  var is_unsaved = false

  action keep(linked: Party) {
    skip if running

    @is_unsaved = false
    if guest_list.has_guests() {
      is_sure = await dialog.confirm(
        "Replace your party?",
        detail: "The guests that you have now will be removed.",
        accept: "Replace my party",
        is_destructive: true,
      )

      if not is_sure { return }
    }

    if guest_list.replace_with(linked) { sharing.leave_linked_party() } else { @is_unsaved = true }
  }

  if party is none {
    <p class="notice" role="alert">
      "This link’s party is damaged, so it can’t be shown. Ask for the link again."
    </p>
  } else {
    <p class="notice">"This party came by link. Your own hasn’t been changed."</p>
  }
  if @is_unsaved {
    <p class="notice" role="alert">
      "This party couldn’t be saved, because the browser’s storage is full or blocked."
    </p>
  }
  <p class="buttons">
    if party is some(linked) {
      <button class="primary" on.click={keep(linked)}>"Keep this party"</button>
    }
    <button class="second" on.click={sharing.leave_linked_party()}>"Show my party"</button>
  </p>
  <dialog.ConfirmDialog/>
}
