// No test can tell whether a horoscope suits its trait, so these were matched by eye.
table gist(quality: Quality) -> Str {
  :forgiving   => "help you move house anyway"
  :faithless   => "right up until it’s their turn"
  :vengeful    => "tidy ledger"
  :ruthless    => "you won’t be told when that’s over"
  :cunning     => "one can stand on"
  :brave       => "halfway to the trouble"
  :generous    => "your suitcase up the stairs"
  :triumphant  => "arrive first"
  :driven      => "busy getting somewhere"
  :loyal       => "one good turn"
  :encouraging => "rather see you get there"
  :serene      => "the chairs are being stacked"
  :gracious    => "send a card"
  :dependable  => "People lean on them"
  :resourceful => "by knowing someone"
  :wary        => "dropped in cold water"
  :steady      => "their own course"
  :stubborn    => "by themselves"
  :guarded     => "were passed by"
  :trusting    => "be looked after"
  :lucky       => "passing with a rope"
  :beloved     => "Others want them to do well"
  :respected   => "They get thanked"
  :eager       => "early for trains"
  :moderate    => "the middle of things"
  :unhurried   => "on their way"
}

test "each trait has its own horoscope" {
  for quality in Quality.all { expect horoscope(quality).contains(gist(quality)) }
}

test "a summary names every trait, in order" {
  character = [Quality.brave, :lucky, :eager].map(quality => Trait { quality, verses: [0] })
  expect summary(character[..1]) == "brave"
  expect summary(character[..2]) == "brave and lucky"
  expect summary(character) == "brave, lucky and eager"
}
