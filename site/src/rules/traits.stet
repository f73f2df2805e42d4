// How an animal's conduct becomes the character of its year.
import ./almanac { Almanac }
import ./animals { Animal }
import ./chronicle { Chronicle, Feeling }
import ./events { Deed }
import ./evidence

// The greater a quality's `mark`, the sooner the almanac mentions it. An animal is known more for
// what it did than for what was done to it.
pub table Quality | mark: u8 {
  forgiving       | 14
  faithless       | 13
  vengeful        | 12
  ruthless        | 11
  cunning         | 10
  brave           | 10
  generous        | 10
  triumphant      | 9
  driven          | 9
  loyal           | 8
  encouraging     | 8
  serene          | 8
  gracious        | 7
  dependable      | 6
  resourceful     | 5
  wary            | 5
  steady          | 5
  stubborn        | 4
  guarded         | 4
  trusting        | 4
  lucky           | 3
  beloved         | 3
  respected       | 2
  eager           | 1
  moderate        | 1
  unhurried       | 1
}

pub data Trait { quality: Quality, verses: List<Int> }

// The same deed means something else when it answers a kindness or a wrong.
pub table quality_of_doer(deed: Deed, feeling: Feeling) -> Quality {
  :abandon or :ditch or :spring | :bitter   => :vengeful
  :abandon or :ditch            | :grateful => :faithless
  :rescue or :carry or :push    | :grateful => :loyal
  :rescue or :carry or :push    | :bitter   => :forgiving
  :ride                         | _         => :resourceful
  :carry                        | _         => :generous
  :rescue                       | _         => :brave
  :push                         | _         => :encouraging
  :thank                        | _         => :gracious
  :abandon                      | _         => :driven
  :ditch                        | _         => :ruthless
  :spring                       | _         => :cunning
}

table quality_of_other(deed: Deed) -> Quality {
  :ride             => :dependable
  :carry            => :trusting
  :rescue           => :lucky
  :push             => :beloved
  :thank            => :respected
  :abandon          => :guarded
  :ditch or :spring => :wary
}

table quality_of_rank(rank: Int) -> Quality? {
  0      => :triumphant
  1..=3  => :eager
  4..=7  => :moderate
  8..=10 => :unhurried
  11     => :serene
  else   => none
}

// What one verse says about an animal. Getting snagged is only bad luck, and says nothing.
fn quality_in(chronicle: Chronicle, verse: Int, animal: Animal) -> Quality? {
  require 0 <= verse < chronicle.verses.size
  claim every quality: Quality {
    (result == quality) == evidence.shows(chronicle, verse, animal, quality)
  }

  claim if evidence.took_part(chronicle.verses[verse], animal) { result is not none }

  match chronicle.verses[verse] {
    :act(act) if act.doer == animal =>
      quality_of_doer(act.deed, chronicle.feeling_before(verse, animal, act.other))
    :act(act) if act.other == animal => quality_of_other(act.deed)
    :keep_on(it) if it == animal => :steady
    :struggle(it) if it == animal => :stubborn
    :land(it, rank) if it == animal => quality_of_rank(rank)
    else => none
  }
}

fn trait_of(chronicle: Chronicle, animal: Animal, quality: Quality) -> Trait {
  claim result.quality == quality
  claim every verse in result.verses { evidence.shows(chronicle, verse, animal, quality) }
  claim every verse in 0..chronicle.verses.size {
    if quality_in(chronicle, verse, animal) == quality { result.verses.has(verse) }
  }

  var verses = List<Int>()
  for verse in 0..chronicle.verses.size {
    if quality_in(chronicle, verse, animal) == quality { verses.push(verse) }
  }

  Trait { quality, verses }
}

// The traits of an animal's year, with the strongest first.
pub fn character(almanac: Almanac, animal: Animal) -> List<Trait> {
  claim never panics
  claim not result.is_empty()
  claim every found in result {
    not found.verses.is_empty() and every verse in found.verses {
      evidence.shows(almanac.chronicle, verse, animal, found.quality)
    }
  }

  // Nothing that the race shows is left out, and no quality is named twice.
  claim every verse in 0..almanac.chronicle.verses.size {
    every quality: Quality {
      if evidence.shows(almanac.chronicle, verse, animal, quality) {
        result.any(found => found.quality == quality and found.verses.has(verse))
      }
    }
  }

  claim every i in 0..result.size {
    every j in 0..i { result[i].quality != result[j].quality }
  }

  // Whatever counts as grounds, no deed is hushed up.
  claim every verse, event in almanac.chronicle.verses {
    if evidence.took_part(event, animal) { result.any(found => found.verses.has(verse)) }
  }

  // There is always a trait, since even an animal that did nothing else has landed.
  spec landing = almanac.landing(animal)
  spec quality_of_landing = quality_in(almanac.chronicle, landing, animal) else :steady
  prove trait_of(almanac.chronicle, animal, quality_of_landing).verses.has(landing)

  Quality.all
    .map(quality => trait_of(almanac.chronicle, animal, quality))
    .filter(found => not found.verses.is_empty())
    .sorted_by(found => -Int(found.quality.mark) * (found.verses.size + 1))
}

// The verses to quote for a trait. A deed that answered another is quoted with what it answered.
pub fn citations(chronicle: Chronicle, found: Trait) -> List<Int> {
  claim every verse in found.verses { result.has(verse) }

  // The only other verses are those that were answered, and each of them is there.
  claim every quoted in result {
    found.verses.has(quoted)
      or (evidence.is_an_answer(found.quality)
        and any verse in found.verses { evidence.answers(chronicle.verses, verse, quoted) })
  }

  claim every verse in found.verses {
    every cause in 0..verse {
      if evidence.is_an_answer(found.quality) and evidence.answers(chronicle.verses, verse, cause) {
        result.has(cause)
      }
    }
  }

  claim every i in 1..result.size { result[i - 1] <= result[i] }

  var cited = List<Int>()
  for verse in found.verses {
    is_answer = found.quality is :loyal | :forgiving | :faithless | :vengeful
    if is_answer and chronicle.act_at(verse) is some(act) {
      cause = chronicle.last_deed(act.other, act.doer, verse) else panic("an answer has a cause")
      if not cited.has(cause) { cited.push(cause) }
    }

    cited.push(verse)
  }

  cited.sorted()
}
