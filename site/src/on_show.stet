// Whose party the almanac shows. It's a link's for as long as the address has guests in it.
import ./guest_list
import ./opened_link
import ./rules/party { Party, party_of }

pub type Source = mine | link(Party) | damaged_link

pub live source: Source = if not opened_link.has_party {
  :mine
} else if party_of(opened_link.written_guests) is some(linked) {
  :link(linked)
} else {
  :damaged_link
}

// None of a damaged link's guests is shown.
pub live party: Party = match @source {
  :mine => guest_list.mine
  :link(linked) => linked
  :damaged_link => Party()
}
