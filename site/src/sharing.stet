// Links to send to friends.
import browser
import router
import widgets/toasts
import ./address
import ./rules/person { Person }

// The clipboard is behind a port of our own, since a test can't make the browser's refuse.
pub port Copier {
  copy_text(text: Str) within forever -> copied | refused
}

pub data BrowserCopier {}

pub BrowserCopier is Copier {
  fn copy_text(self, text: Str) -> Copier.copy_text {
    if await Clipboard.write(text) { :copied } else { :refused }
  }
}

// The two people in a link to a reading. They're blank for any other link.
pub fn linked_people() -> (Person, Person) {
  (
    Person { year: router.query("year1") else "", name: router.query("name1") else "" },
    Person { year: router.query("year2") else "", name: router.query("name2") else "" },
  )
}

// This link leaves out anyone's name and year, even if the address has them.
pub fn share_almanac() {
  tale = address.tale else return
  copy_link(address.link_to(tale))
}

pub fn share_reading(one: Person, another: Person) {
  tale = address.tale else return
  copy_link(
    "?race={tale.code()}&year1={one.year}&name1={one.name}&year2={another.year}&name2={another.name}"
  )
}

action copy_link(query: Href) {
  restart if running

  link = "{window.location.origin}{window.location.pathname}{query}"
  if await Copier.copy_text(link) is :copied {
    toasts.show("Link copied. Whoever opens it will see this same race.", kind: :success)
  } else {
    toasts.show("The browser wouldn’t copy it. Here it is: {link}", kind: :error, duration: 0s)
  }
}
