// What the almanac says of people who are born with each quality.
import ../rules/traits { Quality, Trait }

pub table horoscope(quality: Quality) -> Str {
  :forgiving   => "They remember exactly what you did, and turn up to help you move house anyway."
  :faithless   => "They are truly grateful for a favor, right up until it’s their turn."
  :vengeful    => "They keep a small, tidy ledger, and sooner or later it balances."
  :ruthless    => "They will carry you a long way, and you won’t be told when that’s over."
  :cunning     => "They know that a friend is also a thing that one can stand on."
  :brave       => "They are halfway to the trouble before anyone has finished shouting."
  :generous    => "They have your suitcase up the stairs before you can say that it’s heavy."
  :triumphant  => "They arrive first, and will find a natural way to mention it."
  :driven      => "They saw your message. They were busy getting somewhere."
  :loyal       => "Do them one good turn, and you will never be rid of their help."
  :encouraging => "They would rather see you get there than get there themselves."
  :serene      => "They arrive when the chairs are being stacked, and have had a lovely time."
  :gracious    => "They know when a visit is over, and they send a card afterward."
  :dependable  => "People lean on them, often without asking, and they somehow stay afloat."
  :resourceful => "They never do by effort what can be done by knowing someone."
  :wary        => "They have been dropped in cold water once, and now they sit near the door."
  :steady      => "They keep their own course, and find other people’s dramas puzzling."
  :stubborn    => "They will get out of this by themselves, thank you, however long it takes."
  :guarded     => "They once called for help and were passed by, so now they say they’re fine."
  :trusting    => "They let themselves be looked after, which is rarer than it sounds."
  :lucky       => "They fall into things, and somebody is always just passing with a rope."
  :beloved     => "Others want them to do well, and quietly arrange it."
  :respected   => "They get thanked, and people mean it."
  :eager       => "They are early for trains, and never quite the earliest."
  :moderate    => "They like the middle of things, where the company is."
  :unhurried   => "They said that they were on their way, and in a sense they were."
}

// As in "brave, lucky and eager".
pub fn summary(character: [Trait]) -> Text {
  names = character.map(found => found.quality.name)
  last = names.last() else return ""
  if names.size == 1 { last } else { "{names[..names.size - 1].join(", ")} and {last}" }
}

pub fn heading(quality: Quality) -> Text { "{quality.name[..1].upper_ascii()}{quality.name[1..]}" }

expect heading(:brave) == "Brave"
