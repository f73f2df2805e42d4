// Someone to read the almanac for, as typed into the form.
import unicode
import ./animals { Animal }
import ./cycle { Cycle }
import ./tale { parse_year }

pub data Person { name: Text = "", year: Text = "" }

pub fn Person.animal(self, cycle: Cycle) -> Animal? { cycle.animal_of(try parse_year(@year)) }

// A name is optional, since an animal and a year will do.
pub fn Person.called(self, animal: Animal) -> Text {
  name = unicode.trim(@name)
  if name.is_empty() { "the {animal.title} of {@year.trim()}" } else { name }
}
