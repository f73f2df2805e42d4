// Writes links to send to friends, and copies them. opened_link.stet reads them.
import browser
import url
import widgets/toasts
import ./address
import ./rules/party { Party }
import ./rules/person { Person }

// The clipboard is behind a port of our own, since a test can't make the browser's refuse.
pub port Copier {
  copy_text(text: Str) within forever -> copied | refused
}

pub data BrowserCopier {}

pub BrowserCopier is Copier {
  fn copy_text(self, text: Str) -> Copier.copy_text {
    if await Clipboard.write(text) { :copied } else { :refused }
  }
}

// This link leaves out anyone's name and year, even if the address has them.
pub fn share_almanac() { copy_link() }

// An Href escapes whatever is put in its holes, so any name is safe in one.
pub fn share_reading(one: Person, another: Person) {
  people: Href = "#year1={one.year}&name1={one.name}&year2={another.year}&name2={another.name}"
  copy_link("{people}")
}

// An Href can't have a hole for each of any number of guests, so build_query escapes these names.
// It writes a space as + where an Href has %20, and the two are read alike.
pub fn share_party(party: Party) {
  guests = party.guests.map(it => url.Param { name: "guest", value: "{it.name}-{it.year}" })
  copy_link("#{url.build_query(guests)}")
}

// The people go after a #, which a browser doesn't send to the site's host.
action copy_link(fragment: Str = "") {
  restart if running

  tale = address.tale else return
  link = "{window.location.origin}{window.location.pathname}{address.link_to(tale)}{fragment}"
  if await Copier.copy_text(link) is :copied {
    toasts.show("Link copied. Whoever opens it will see this same race.", kind: :success)
  } else {
    toasts.show("The browser wouldn’t copy it. Here it is: {link}", kind: :error, duration: 0s)
  }
}
