// Reads the people in the link that this tab shows. sharing.stet writes such links.
import router
import url
import ./rules/person { Person }

const reading_fields = ["year1", "name1", "year2", "name2"]

// router.fragment() is already decoded, so there an & in a name would look like its end.
live fragment = Text(router.url.cut('#').1 else "")

// The guests in a link to a party, as they're written there. There are none in any other link.
pub live written_guests = url.parse_query(@fragment)
  .filter(param => param.name == "guest")
  .map(param => split_name_from_year(param.value))

pub live has_party = not @written_guests.is_empty()

// The year is last, as in "Ana-1990", so that a link that's cut off in a name is found damaged.
fn split_name_from_year(written: Str) -> Person {
  (name, year) = written.cut_last('-')
  Person { name, year: year else "" }
}

// The two people in a link to a reading. They're blank for any other link.
pub fn people_to_read() -> (Person, Person) {
  (
    Person { year: reading_field("year1"), name: reading_field("name1") },
    Person { year: reading_field("year2"), name: reading_field("name2") },
  )
}

// Old links have the people in the query, which is only read if there's nobody after the #.
fn reading_field(field: Str) -> Text {
  has_people = @has_party or reading_fields.any(it => url.find_param(@fragment, it) is not none)
  (if has_people { url.find_param(@fragment, field) } else { router.query(field) }) else ""
}
