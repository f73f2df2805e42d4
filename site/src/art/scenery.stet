// The sky, the hills and the water. The race starts at dusk and ends at dawn, and scenery.css
// colors each stretch for its hour.
import random
import ../rules/stretches { Stretch }

// With no stretch, it's the morning after. The picture is cropped at the sides to fit its box.
// Calm water has nothing in it, so that words can be read against it.
pub view Scenery(stretch: Stretch?, is_calm: Bool = false) {
  live hour = if stretch is some(it) { Int(it) } else { Stretch.all.size }

  <svg
    class="scenery"
    data-hour={@hour}
    viewBox="0 0 1200 500"
    preserveAspectRatio="xMidYMin slice"
    aria-hidden="true"
  >
    <defs>
      <linearGradient id="sky" x2="0" y2="1">
        <stop class="zenith" offset="0"/>
        <stop class="horizon" offset="1"/>
      </linearGradient>
      <linearGradient id="water" x2="0" y2="1">
        <stop class="far-water" offset="0"/>
        <stop class="near-water" offset="1"/>
      </linearGradient>
    </defs>
    <rect width="1200" height="130" fill="url(#sky)"/>
    <g class="stars">
      for i, (x, y) in scatter(1, 60, 1200, 90) key i {
        <circle cx={x} cy={y} r={0.6 + F64(i % 3) * 0.4}/>
      }
    </g>
    <g class="glide" style.translate="{540 + 22 * @hour}px {38 + 2 * (@hour - 3) * (@hour - 3)}px">
      <Moon/>
    </g>
    <g class="glide" style.translate="{-60 * @hour}px 0">
      <path class="far-hills" d={hills(2, 50)}/>
    </g>
    <g class="glide" style.translate="{-140 * @hour}px 0">
      <path class="near-hills" d={hills(3, 24)}/>
    </g>
    <rect y="124" width="1200" height="376" fill="url(#water)"/>
    for row in 0..11 {
      <path class="wave" class.slow={row % 2 == 0} d={wave(row)}/>
    }
    <g class="glide" style.translate="{-1200 * @hour}px 0">
      for each_stretch in Stretch.all if not is_calm {
        <g transform="translate({1200 * Int(each_stretch)})"><Features stretch={each_stretch}/></g>
      }
    </g>
  </svg>
}

view Moon() {
  <circle r="44" fill="#fdf0c4" opacity="0.08"/>
  <circle r="34" fill="#fdf0c4" opacity="0.12"/>
  <circle r="25" fill="#fdf0c4"/>
  <path
    d="M-14-2q4 4 9 0M5-2q4 4 9 0M-4 10q4 3 8 0"
    fill="none"
    stroke="#a98a4e"
    stroke-width="1.5"
    stroke-linecap="round"
  />
  <circle cx="-15" cy="7" r="3.5" fill="#f6c9a4"/>
  <circle cx="15" cy="7" r="3.5" fill="#f6c9a4"/>
}

// Points that look random, but are the same each time.
fn scatter(seed: Int, count: Size, width: Int, height: Int) -> List<(Int, Int)> {
  var luck = random.new(seed)
  List.filled_by(count, i => (i * width / count + luck.below(width / count), luck.below(height)))
}

fn hills(seed: Int, height: Int) -> Text {
  var path = "M-100 126"
  for (x, rise) in scatter(seed, 14, 2400, height) {
    path.add("S{x - 60} {96 - rise * 2 + height / 2} {x} {116 - rise}")
  }

  path + "L2400 126Z"
}

// The waves repeat every 240 units, which is how far they drift before starting again.
fn wave(row: Int) -> Text {
  "M{row * 97 % 240 - 240} {140 + row * 34}" + "q10 7 20 0q10 7 20 0q10 7 20 0m180 0".repeat(8)
}

view Features(stretch: Stretch) {
  for i, (x, y) in scatter(Int(stretch) + 10, 13, 1000, 340) key i {
    <g transform="translate({x + 130} {y + 150}) scale({0.6 + F64(y) / 420.0})">
      match stretch {
        :shallows => <Pebbles/>
        :reeds => <Reeds/>
        :rapids => <Rock/>
        :fog => <Mist/>
        :whirlpool => if i % 2 == 0 { <Eddy/> }
        :lilies => <Lily is_in_flower={i % 2 == 0}/>
      }
    </g>
  }
}

view Pebbles() {
  <ellipse rx="58" ry="10" fill="#e8c99a" opacity="0.2"/>
  <path
    d="M-24 2a10 8 0 0 1 20 0ZM0 4a7 5 0 0 1 14 0ZM16 0a5 4 0 0 1 10 0Z"
    fill="#d6bba6"
    opacity="0.6"
  />
}

view Reeds() {
  <path
    d="M0 0q-2-36 4-62M-8 0q-4-26-14-44M8 0q4-22 16-40M-3 0q-10-14-26-18"
    fill="none"
    stroke="#4f8a6b"
    stroke-width="2.5"
    stroke-linecap="round"
  />
  <path d="M2-52l3-16M-19-38l-6-12" stroke="#8a6249" stroke-width="6" stroke-linecap="round"/>
  <circle class="firefly" cx="30" cy="-56" r="2.2" fill="#ffe98a"/>
}

view Rock() {
  <path d="M-24 2l7-18 15-8 16 9 9 17Z" fill="#394668"/>
  <path d="M-2-24l16 9 9 17H4Z" fill="#526189"/>
  <path class="foam" d="M34 3q-30 7-64 0t-60 0M10 12q-30 5-70 0"/>
}

view Mist() {
  <path class="mist" d="M-110 0H70M-50-17H120M-70 17H20"/>
}

view Eddy() {
  <g transform="scale(1.5 0.5)">
    <path
      class="eddy"
      d="M0 0a6 6 0 0 1 12 0a12 12 0 0 1-24 0a20 20 0 0 1 40 0a28 28 0 0 1-56 0a37 37 0 0 1 74 0a46 46 0 0 1-92 0"
    />
  </g>
}

view Lily(is_in_flower: Bool) {
  <path d="M0 0l26-6a30 11 0 1 0 3 9Z" fill="#4b9470"/>
  if is_in_flower {
    <path d="M-4 0q-16-2-18-14q12 0 18 14q6-14 18-14q-2 12-18 14Z" fill="#eea2b6"/>
    <path d="M-4 0q-11-11 0-23q11 12 0 23Z" fill="#fcd9df"/>
  }
}
