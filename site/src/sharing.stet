// Links to send to friends.
import browser
import router
import url
import widgets/toasts
import ./address
import ./rules/party { Party, party_of }
import ./rules/person { Person }

// The clipboard is behind a port of our own, since a test can't make the browser's refuse.
pub port Copier {
  copy_text(text: Str) within forever -> copied | refused
}

pub data BrowserCopier {}

pub BrowserCopier is Copier {
  fn copy_text(self, text: Str) -> Copier.copy_text {
    if await Clipboard.write(text) { :copied } else { :refused }
  }
}

const people_fields = ["year1", "name1", "year2", "name2"]

// router.fragment() is already decoded, so there an & in a name would look like its end.
live fragment = Text(router.url.cut('#').1 else "")

// The guests in a link to a party, as they're written there. There are none in any other link.
live linked_guests = url.parse_query(@fragment)
  .filter(param => param.name == "guest")
  .map(param => linked_guest(param.value))

pub live has_linked_party = not @linked_guests.is_empty()

// This is none if the link's party is damaged.
pub live linked_party = party_of(@linked_guests)

// The year is last, as in "Ana-1990", so that a link that's cut off in a name is found damaged.
fn linked_guest(written: Str) -> Person {
  (name, year) = written.cut_last('-')
  Person { name, year: year else "" }
}

// The two people in a link to a reading. They're blank for any other link.
pub fn linked_people() -> (Person, Person) {
  (
    Person { year: linked("year1"), name: linked("name1") },
    Person { year: linked("year2"), name: linked("name2") },
  )
}

// Old links have the people in the query, which is only read if there's nobody after the #.
fn linked(field: Str) -> Text {
  has_people =
    @has_linked_party or people_fields.any(it => url.find_param(@fragment, it) is not none)
  (if has_people { url.find_param(@fragment, field) } else { router.query(field) }) else ""
}

// This link leaves out anyone's name and year, even if the address has them.
pub fn share_almanac() {
  tale = address.tale else return
  copy_link(address.link_to(tale))
}

// The people go after the #, which a browser doesn't send to the site's host.
pub fn share_reading(one: Person, another: Person) {
  tale = address.tale else return
  copy_link(
    "?race={tale.code()}#year1={one.year}&name1={one.name}&year2={another.year}&name2={another.name}"
  )
}

pub fn share_party(party: Party) {
  tale = address.tale else return
  guests = party.guests.map(it => url.Param { name: "guest", value: "{it.name}-{it.year}" })
  copy_link(address.link_to(tale), "#{url.build_query(guests)}")
}

// Takes a link's guests out of the address, so that a reload doesn't bring them back.
pub fn leave_linked_party() {
  tale = address.tale else return
  router.replace(address.link_to(tale))
}

action copy_link(query: Href, ending: Str = "") {
  restart if running

  link = "{window.location.origin}{window.location.pathname}{query}{ending}"
  if await Copier.copy_text(link) is :copied {
    toasts.show("Link copied. Whoever opens it will see this same race.", kind: :success)
  } else {
    toasts.show("The browser wouldn’t copy it. Here it is: {link}", kind: :error, duration: 0s)
  }
}
