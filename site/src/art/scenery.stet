// The courtyard with nobody in it. The gate is at x = 0, the wall meets the sand at y = 400, and
// the picture ends at y = 520. Colors are attributes, so that a saved copy needs no style sheet.
import random

// `dusk` runs from 0 in full daylight to 1 at sunset.
pub view Scenery(dusk: F64, has_pirogue: Bool = true) {
  <Sky dusk={dusk}/>
  <Skyline/>
  <Wall/>
  <Gate/>
  if has_pirogue { <Pirogue/> }
  <rect x="-2000" y="400" width="4000" height="900" fill="#ecca94"/>
  <rect x="-2000" y="400" width="4000" height={14.0 + 40.0 * dusk} fill="#7a3d2a" opacity="0.13"/>
  <MangoTree/>
  <Foliage seed={5} x={520.0} y={186.0} width={170.0} height={34.0} leaf={15.0} colors={greens}/>
  <Foliage seed={6} x={520.0} y={184.0} width={180.0} height={42.0} leaf={7.0} colors={pinks}/>
  <rect x="-2000" y="-900" width="4000" height="2200" fill="#8a2b4a" opacity={0.16 * dusk}/>
}

view Sky(dusk: F64) {
  <defs>
    <linearGradient id="daylight" gradientUnits="userSpaceOnUse" x1="0" x2="0" y1="0" y2="200">
      <stop offset="0" stop-color="#7cc4dd"/>
      <stop offset="1" stop-color="#fbeecb"/>
    </linearGradient>
    <linearGradient id="sundown" gradientUnits="userSpaceOnUse" x1="0" x2="0" y1="0" y2="200">
      <stop offset="0" stop-color="#55458c"/>
      <stop offset="0.55" stop-color="#ea7f72"/>
      <stop offset="1" stop-color="#ffc861"/>
    </linearGradient>
  </defs>
  <rect x="-2000" y="-900" width="4000" height="1300" fill="url(#daylight)"/>
  <rect x="-2000" y="-900" width="4000" height="1300" fill="url(#sundown)" opacity={dusk * dusk}/>
  <g class="sun" transform="translate({150.0 + 60.0 * dusk} {84.0 + 84.0 * dusk})" fill="#fff3c2">
    <circle r="46" opacity="0.3"/>
    <circle r="25"/>
  </g>
}

// Each house is its left edge, its width and the height of its roof.
const houses: List<(Int, Int, Int)> = [
  (-1150, 170, 130), (-930, 120, 150), (-760, 160, 118), (-560, 130, 146), (-130, 100, 152),
  (-20, 130, 134), (470, 110, 128), (600, 150, 104), (800, 120, 144), (980, 180, 122),
]

// Flat roofs, a mosque, and the two hills of the Mamelles with their lighthouse.
view Skyline() {
  <path
    d="M150 200Q250 170 290 146Q320 132 350 156Q380 170 410 150Q450 130 520 200Z"
    fill="#b9a58f"
  />
  <path d="M305 141l2-24h8l2 24zM304 117v-3h3v-6l4-4 4 4v6h3v3z" fill="#fff8ea"/>
  <g fill="#f6e7cf">
    <path d="M-300 200v-40h110v40zM-186 200v-92h-4v-6h6v-18h16v18h6v6h-4v92z"/>
    <path d="M-276 160q-4-30 31-40q35 10 31 40zM-185 84q0-11 9-16q9 5 9 16z" fill="#4f9d84"/>
    <path d="M-179 134v-12q3-6 6 0v12zM-179 164v-12q3-6 6 0v12z" fill="#b9a58f"/>
  </g>
  for i, (x, width, roof) in houses key i {
    <rect
      x={x}
      y={roof}
      width={width}
      height={200 - roof}
      fill={if i % 2 == 0 { "#e9c5a8" } else { "#f0dcc0" }}
    />
    <rect x={x - 3} y={roof} width={width + 6} height="5" fill="#cfa888"/>
    <path
      d="M{x + 16} {roof + 25}h{width - 28}"
      stroke="#8fa9ad"
      stroke-width="17"
      stroke-dasharray="13 17"
    />
    <path d="M{x + 28} {roof}v-20m-9 4h18m-15 5h12" stroke="#a98d76" stroke-width="1.5"/>
  }
}

view Wall() {
  <defs>
    <pattern id="breeze-blocks" y="200" width="26" height="26" patternUnits="userSpaceOnUse">
      <rect width="26" height="26" fill="#f3cf9b"/>
      <path d="M13 4l9 9-9 9-9-9z" fill="#bd7b4c"/>
      <circle cx="13" cy="13" r="3" fill="#f3cf9b"/>
    </pattern>
  </defs>
  <rect x="-2000" y="192" width="4000" height="210" fill="#e9ad6c"/>
  <rect x="-2000" y="200" width="4000" height="26" fill="url(#breeze-blocks)"/>
  <rect x="-2000" y="190" width="4000" height="10" fill="#fae3bb"/>
  <rect x="-2000" y="226" width="4000" height="4" fill="#d4935a"/>
  <rect x="-2000" y="348" width="4000" height="54" fill="#c9744a"/>
  <path d="M-2000 348h4000" stroke="#fae3bb" stroke-width="3"/>
}

// The doors stand open on the street, and on the sea at the end of it.
view Gate() {
  <path d="M-112 402V176h30q82-44 164 0h30V402" fill="#fae3bb" stroke="#c9744a" stroke-width="4"/>
  <path d="M-84 402V226q84-70 168 0V402z" fill="#d5ebe6"/>
  <rect x="-84" y="286" width="168" height="44" fill="#63b3c2"/>
  <path
    d="M-60 298h22m60-4h30m-12 26h26m-130 0h16"
    stroke="#d9f1f1"
    stroke-width="2"
    stroke-linecap="round"
  />
  <rect x="-84" y="330" width="168" height="72" fill="#f6deb0"/>
  for side in [-1, 1] {
    <g transform="scale({side} 1)">
      <path d="M84 228l52-12V412l-52-10z" fill="#1f7f95"/>
      <path
        d="M93 240l34-8v76H93zM93 320h34v78l-34-6zM110 252l10 20-10 20-10-20zM110 338l10 20-10 20-10-20z"
        fill="none"
        stroke="#7cc9cf"
        stroke-width="2"
      />
    </g>
  }
}

view Pirogue() {
  <path d="M-26 302q28 9 58-2l-11 12h-37z" fill="#d8432f"/>
  <path d="M-20 307q23 4 46-1" fill="none" stroke="#ffd23f" stroke-width="2"/>
}

view MangoTree() {
  <path
    d="M-650 420q26-30 20-130q-2-70-50-130l22-10q34 40 46 76q14-56 74-92l14 16q-62 50-62 140q-4 100 22 130z"
    fill="#6d4630"
  />
  <ellipse cx="-590" cy="92" rx="220" ry="72" fill="#235c3d"/>
  <Foliage seed={2} x={-590.0} y={92.0} width={240.0} height={84.0} leaf={30.0} colors={greens}/>
  for i, (x, y) in [(-560, 176), (-486, 168), (-420, 140), (-522, 118), (-612, 134), (-700, 170)]
      key i {
    <path d="M{x} {y - 26}v18" stroke="#235c3d" stroke-width="2"/>
    <path d="M{x} {y - 10}q11 2 8 15q-3 11-12 9q3-4-2-10q-4-12 6-14z" fill="#f6a62b"/>
  }
}

const greens: List<Literal> = ["#2b6b43", "#3a8250", "#58a05a"]
const pinks: List<Literal> = ["#c2287a", "#e2479a", "#f47bb6"]

// Leaves scattered over an ellipse, with one path for each color.
view Foliage(seed: Int, x: F64, y: F64, width: F64, height: F64, leaf: F64, colors: [Literal]) {
  <g transform="translate({x} {y})">
    for i, color in colors key i {
      <path d={scatter_leaves(seed * 10 + i, width, height, leaf)} fill={color}/>
    }
  </g>
}

fn scatter_leaves(seed: Int, width: F64, height: F64, leaf: F64) -> Text {
  var rng = random.new(seed), path = ""
  for _ in 0..90 {
    (bearing, reach, slant) = (rng.float() * 6.283, rng.float().sqrt(), 0.5 + rng.float() * 2.1)
    (dx, dy) = (slant.cos() * leaf * 1.4, slant.sin() * leaf * 1.4)
    (x, y) = (bearing.cos() * reach * width, bearing.sin() * reach * height - dy / 2.0)
    arc = "a{leaf} {leaf} 0 0 1"
    path.add(
      "M{x.round()} {y.round()}{arc} {dx.round()} {dy.round()}{arc} {-dx.round()} {-dy.round()}"
    )
  }

  path
}

// A bench that's centered on the origin, at the height where a Person sits.
pub view Bench(width: Int) {
  <path d="M{20 - width / 2} -40v36M{width / 2 - 20} -40v36" stroke="#4f2f1f" stroke-width="10"/>
  <rect x={-width / 2} y="-50" width={width} height="14" rx="4" fill="#71452b"/>
}
