// The building: the stockroom behind the mannequins, and the shopfront in front of them.
import ../rules/geometry { Point }

pub const width = 900.0
pub const height = 556.0

pub view Stockroom() {
  <defs>
    <pattern id="bricks" width="44" height="36" patternUnits="userSpaceOnUse">
      <rect width="44" height="36" fill="#6b5358"/>
      <path d="M0 1H44M0 19H44M10 1V19M32 19V36" stroke="#5e484e" stroke-width="2"/>
    </pattern>
    <linearGradient id="lamplight" x2="0" y2="1">
      <stop stop-color="#fffbe6" stop-opacity="0.4"/>
      <stop offset="1" stop-color="#fffbe6" stop-opacity="0.03"/>
    </linearGradient>
  </defs>
  <rect width="220" height="500" fill="url(#bricks)"/>
  <g fill="#b98a56" stroke="#7d5733" stroke-width="2">
    <rect x="-4" y="428" width="78" height="72"/>
    <rect x="4" y="370" width="62" height="58"/>
  </g>
  <g class="stencil">
    <text x="35" y="403">"FRAGILE"</text>
    <text transform="translate(35 461) rotate(180)">"THIS WAY UP"</text>
  </g>
}

// The dresser stands on the crates, and has an arm that stretches as far as `hand`.
pub view Dresser(hand: Point) {
  <g fill="none" stroke-linecap="round" stroke-linejoin="round">
    <path d="M28 296L22 364H32M40 296L47 330L45 364H56" stroke="#23202e" stroke-width="12"/>
    <path d="M28 246L9 268L24 286" stroke="#ddd5c6" stroke-width="8"/>
    <path d="M35 250L34 286" stroke="#f6f1e6" stroke-width="28"/>
    <path
      d="M22 254H48M22 265H48M21 276H47M21 287H47"
      stroke="#2f3f66"
      stroke-width="4"
      stroke-linecap="butt"
    />
    <circle cx="38" cy="219" r="15" fill="#b9784f"/>
    <path
      d="M20 214Q18 198 40 199Q58 201 54 208ZM38 199v-3"
      fill="#23202e"
      stroke="#23202e"
      stroke-width="3"
    />
    <circle cx="46" cy="217" r="5" fill="#fff" stroke="#23202e" stroke-width="1.5"/>
    <path d="M47 217h1M43 228h5" stroke="#23202e" stroke-width="2.5"/>
    <path d="M44 238Q30 232 27 243L25 280" stroke="#f0b429" stroke-width="4"/>
    <path
      d="M40 248Q{hand.x / 2.0 + 20.0} {hand.y / 2.0 + 150.0} {hand.x} {hand.y}"
      stroke="#f6f1e6"
      stroke-width="8"
    />
    <circle cx={hand.x} cy={hand.y} r="6.5" fill="#b9784f"/>
  </g>
}

pub view Shopfront() {
  <path d="M700 92h70L470 500h-70ZM790 92h18L508 500h-18Z" fill="#ffffff0d"/>
  <rect y="500" width="220" height="56" fill="#3f3036"/>
  <path d="M204 0H900V556H204ZM220 62V500H880V62Z" fill="#17493f" fill-rule="evenodd"/>
  <path
    d="M222 10H882V52H222ZM222 514H430V544H222ZM448 514H656V544H448ZM674 514H882V544H674Z"
    fill="none"
    stroke="#d9b25a"
    stroke-opacity="0.6"
    stroke-width="1.5"
  />
  <text class="fascia" x="552" y="41">"PELL & MELL"</text>
  <text class="fascia aside" x="305" y="35">"OUTFITTERS"</text>
  <text class="fascia aside" x="797" y="35">"OPEN AT NINE"</text>
  for i in 0..24 {
    <path
      d="M{204 + 29 * i} 60h29v18a14.5 12 0 0 1-29 0Z"
      fill={if i % 2 == 0 { "#c8453c" } else { "#fbf3e0" }}
    />
  }
}
