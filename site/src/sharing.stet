// Links to send to friends.
import browser
import router
import url
import widgets/toasts
import ./address
import ./rules/person { Person }

// The clipboard is behind a port of our own, since a test can't make the browser's refuse.
pub port Copier {
  copy_text(text: Str) within forever -> copied | refused
}

pub data BrowserCopier {}

pub BrowserCopier is Copier {
  fn copy_text(self, text: Str) -> Copier.copy_text {
    if await Clipboard.write(text) { :copied } else { :refused }
  }
}

const people_fields = ["year1", "name1", "year2", "name2"]

// The two people in a link to a reading. They're blank for any other link.
pub fn linked_people() -> (Person, Person) {
  (
    Person { year: linked("year1"), name: linked("name1") },
    Person { year: linked("year2"), name: linked("name2") },
  )
}

// Old links have the people in the query, which is only read if there's nobody after the #.
fn linked(field: Str) -> Text {
  // router.fragment() is already decoded, so there an & in a name would look like its end.
  fragment = router.url.cut('#').1 else ""
  has_people = people_fields.any(it => url.find_param(fragment, it) is not none)
  (if has_people { url.find_param(fragment, field) } else { router.query(field) }) else ""
}

// This link leaves out anyone's name and year, even if the address has them.
pub fn share_almanac() {
  tale = address.tale else return
  copy_link(address.link_to(tale))
}

// The people go after the #, which a browser doesn't send to the site's host.
pub fn share_reading(one: Person, another: Person) {
  tale = address.tale else return
  copy_link(
    "?race={tale.code()}#year1={one.year}&name1={one.name}&year2={another.year}&name2={another.name}"
  )
}

action copy_link(query: Href) {
  restart if running

  link = "{window.location.origin}{window.location.pathname}{query}"
  if await Copier.copy_text(link) is :copied {
    toasts.show("Link copied. Whoever opens it will see this same race.", kind: :success)
  } else {
    toasts.show("The browser wouldn’t copy it. Here it is: {link}", kind: :error, duration: 0s)
  }
}
