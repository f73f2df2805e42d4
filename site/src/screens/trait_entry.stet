// One trait, with its horoscope and the verses that it rests on.
import ../rules/chronicle { Chronicle }
import ../rules/traits { Trait }
import ../words/horoscopes
import ./verse { Citations }

// The heading is the trait's name, unless there's a `title`.
pub view TraitEntry(chronicle: Chronicle, found: Trait, title: Text? = none, on.cite: Int) {
  <section class="trait">
    <h3>{title else horoscopes.heading(found.quality)}</h3>
    <p>{horoscopes.horoscope(found.quality)}</p>
    <Citations
      chronicle={chronicle}
      cited={traits.citations(chronicle, found)}
      on.cite={on.cite(value)}
    />
  </section>
}
