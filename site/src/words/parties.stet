// What the page says about a party.
import ../rules/party { Obstacle, Refusal }

pub table reason(refusal: Refusal) -> Str {
  :full       => "The table seats twelve at most. Remove a guest to make room."
  :no_name    => "A guest needs a name."
  :long_name  => "A name can have thirty characters at most."
  :name_taken => "Another guest already has that name."
  :bad_year   => "A birth year has four digits, like 1994."
  :gone       => "This guest has been changed or removed in another tab."
}

pub table reason_not_undone(obstacle: Obstacle) -> Str {
  :name_taken => "Another guest has that name now. Correct their name first, or skip this one."
  :full       => "The table seats twelve at most. Remove another guest, press “Skip”, and undo again."
}

pub fn pair_with_moons(one: Str, another: Str, moons: Int) -> Text {
  "{one} and {another}, {moons.with_noun("moon", "moons")}"
}

// Neighbors with so few moons are named under the table.
pub fn is_uneasy(moons: Int) -> Bool { moons <= 2 }
