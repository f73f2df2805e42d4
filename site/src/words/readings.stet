// A verdict in words: what the two animals did, and what it means for two people.
import ../rules/verdicts { Bond, Verdict }

pub table title(bond: Bond) -> Str {
  :sworn          => "Sworn Friends"
  :indebted       => "The Giver and the Grateful"
  :mended         => "Broken and Mended"
  :soured         => "Sweet, Then Sour"
  :grudge         => "An Old Grudge"
  :feud           => "A Proper Feud"
  :fellow_victims => "United in Complaint"
  :accomplices    => "Thick as Thieves"
  :avenged        => "My Enemy’s Enemy"
  :at_odds        => "How Could You?"
  :divided        => "Divided Loyalties"
  :mutual_friend  => "A Friend in Common"
  :neck_and_neck  => "Friendly Rivals"
  :distant        => "A Clean Slate"
  :mirror         => "Two of a Kind"
}

// This says no more than evidence.stet demands of each bond.
pub fn history(verdict: Verdict) -> Text {
  (first, second) = (verdict.first.title, verdict.second.title)
  third = verdict.third?.title else ""
  strangers = "Nothing passed between the {first} and the {second}"
  match verdict.bond {
    :sworn => "The {first} and the {second} were each good to the other, and neither spoiled it."
    :indebted => "The {first} was good to the {second}, and got nothing for it."
    :mended => "There was a betrayal between them, but it ended with a kindness from the {first} to the {second}."
    :soured =>
      "There was kindness between them, but it ended with the {first} betraying the {second}."
    :grudge => "The {first} betrayed the {second}, and never made up for it."
    :feud =>
      "The {first} and the {second} each betrayed the other, and the {first} had the last word."
    :fellow_victims => "{strangers}, but the {third} betrayed them both."
    :accomplices => "{strangers}, but they both betrayed the {third}."
    :avenged =>
      "{strangers}, but the {third} betrayed the {second}, and the {first} betrayed the {third}."
    :at_odds => "{strangers}, but the {first} betrayed the {second}’s friend, the {third}."
    :divided =>
      "{strangers}, but the {second} was friendly with the {third}, who betrayed the {first}."
    :mutual_friend => "{strangers}, but both made a friend of the {third}."
    :neck_and_neck => "{strangers}, but the {second} landed within two places of the {first}."
    :distant => "{strangers}, and the {first} landed more than two places ahead."
    :mirror => "Both years belong to the {first}, so these two swam the very same race."
  }
}

// `first` and `second` are the people who have the verdict's first and second animals. A person
// with no name is "the Fox of 1990", so no sentence here begins with one.
pub fn forecast(bond: Bond, first: Str, second: Str) -> Text {
  match bond {
    :sworn => "When {first} calls at three in the morning, {second} will answer, and the other way round. Neither is keeping count."
    :indebted => "It will be {first} who drives to the airport, and {second} who keeps meaning to return the favor. Both rather like it that way."
    :mended => "There will be one terrible quarrel. Then {first} will turn up with soup, {second} will open the door, and it will be better than before."
    :soured => "It starts wonderfully. Then one day {first} gets a better offer, and {second} hears about it from someone else."
    :grudge => "For reasons that nobody can name, {second} will never quite trust {first}. Seat them at opposite ends of the table."
    :feud => "Whatever {second} does, {first} will do back with interest. They will never be bored, and nor will the neighbors."
    :fellow_victims => "Give {first} and {second} ten minutes, and they will find that they can’t stand the same person. Marriages have rested on less."
    :accomplices =>
      "Together, {first} and {second} will have a marvelous time. Somebody else will get the bill."
    :avenged => "Sooner or later {first} will say the rude thing that {second} has been longing to say, and be adored for it."
    :at_odds => "They would get on well enough, if {second} hadn’t heard what {first} did. Expect a cool handshake."
    :divided => "It will baffle {first} that {second} is still friends with that person. Keep the conversation on the weather."
    :mutual_friend => "Someone will say that {first} really must meet {second}, and for once that someone will be right."
    :neck_and_neck => "Whatever {first} takes up, {second} will take up a week later. It’s good for them both, but hide the board games."
    :distant => "They keep different clocks, and {first} will always be waiting for {second}. But nothing is owed, so anything could happen."
    :mirror => "What {first} likes best in {second} is the resemblance. It’s also what they will argue about."
  }
}
