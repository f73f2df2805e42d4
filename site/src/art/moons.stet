// How well a pair gets along, out of five.
pub view Moons(count: Int) {
  <svg class="moons" viewBox="0 0 130 22" role="img" aria-label="Harmony: {count} of 5 moons">
    for i in 0..5 {
      <circle class.full={i < count} cx={13 + 26 * i} cy="11" r="9"/>
    }
  </svg>
}
