// Whom to ride, help or abandon in this stretch.
import ../art/faces { Portrait }
import ../rules/animals { Animal }
import ../rules/offers { Kind, Offer, offers, shortlist }
import ../rules/race { Move, Race }
import ../words/prompts

// While an animal is picked, the choices are all those that concern it.
pub view Choices(race: Race, edit picked: Animal?, on.choose: Move) {
  live river = race.chronicle.river()

  <div class="prompt" tabindex="-1" autofocus>
    if @picked is some(animal) {
      <p><b>"The {animal.title}. "</b>{prompts.about(race, animal)}</p>
      <button class="second" on.click={@picked = none}>"Show everyone"</button>
    } else {
      <p>
        <b>{prompts.situation(race)}</b>
        if prompts.warning(race) is some(warning) {
          <small class="peril">{warning}</small>
        } else {
          <small>"Choose one deed, or pick any animal in the river to see more."</small>
        }
      </p>
      <button class="second" on.click={on.choose(:keep_on)}>
        if @river.is_riding(race.hero) { "Sit tight" } else { "Swim straight on" }
      </button>
    }
  </div>
  <div class="kinds">
    for kind in Kind.all {
      all = offers(race, kind)
      shown = if @picked is some(animal) {
        all.filter(offer => offer.other == animal)
      } else {
        shortlist(all)
      }
      <section class="kind-{kind.name}">
        <h2>{kind.title}</h2>
        for offer in shown key (offer.deed, offer.other) {
          <OfferButton offer={offer} on.choose={on.choose(offer.move())}/>
        }
        if shown.is_empty() { <p>{prompts.nothing_to_offer(race, kind, @picked)}</p> }
      </section>
    }
  </div>
}

view OfferButton(offer: Offer, on.choose) {
  <button
    class="offer plain"
    aria-label={prompts.label(offer)}
    aria-describedby="offer-{offer.deed.name}-{offer.other.name}"
    on.click={on.choose()}
  >
    <Portrait animal={offer.other}/>
    <span>
      <b>{prompts.label(offer)}</b>
      <small id="offer-{offer.deed.name}-{offer.other.name}">
        "{prompts.gain(offer.gain)} · " <i>"makes you {offer.quality.name}"</i>
      </small>
    </span>
  </button>
}
