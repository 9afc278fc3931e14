// What's seen once the shop is open: its door in front of the stockroom, and the passers-by.

const confetti_colors: [Literal; 4] = ["#d9483b", "#f0b429", "#23968f", "#ffffff"]
const onlookers = [(40, 1.0), (168, 1.1), (104, 0.72)]

// A better window draws a larger `crowd`, of up to three.
pub view Street(crowd: Int) {
  <Door/>
  if crowd >= 2 {
    for i in 0..44 {
      <rect
        class="confetti"
        x={232 + i * 263 % 636}
        y="90"
        width="7"
        height="11"
        fill={confetti_colors[i % 4]}
        style.animation-delay="{i * 37}ms"
      />
    }
  }
  for i, (x, size) in onlookers[..crowd] key i {
    <g transform="translate({x} 560) scale({size})"><Onlooker/></g>
  }
}

view Door() {
  <g class="door">
    <rect width="205" height="556" fill="#123b33"/>
    <rect x="24" y="160" width="160" height="384" rx="4" fill="#a8362f"/>
    <path d="M24 146a80 80 0 0 1 160 0Z" fill="#ffe9ae"/>
    <path d="M104 146V66M104 146L47 89M104 146L161 89" stroke="#123b33" stroke-width="4"/>
    <rect x="44" y="182" width="120" height="190" fill="#ffe9ae"/>
    <rect x="44" y="414" width="120" height="106" fill="none" stroke="#7e2722" stroke-width="4"/>
    <circle cx="168" cy="392" r="7" fill="#f0cd78"/>
    <g class="sign">
      <path d="M68 250L104 206L140 250" fill="none" stroke="#33261f" stroke-width="2"/>
      <rect x="54" y="248" width="100" height="44" rx="5" fill="#17493f"/>
      <text x="104" y="279">"OPEN"</text>
    </g>
  </g>
}

view Onlooker() {
  <g class="onlooker" fill="#1b2433">
    <path d="M-36 0Q-38-96 0-98Q38-96 36 0Z"/>
    <circle cy="-114" r="21"/>
    <path d="M19-120l10 11l-11 4ZM-31-122l11-7q-3-24 18-25t21 21l12 3Z"/>
    <circle cx="11" cy="-117" r="4.5" fill="#fff"/>
    <circle cx="13" cy="-117" r="2"/>
  </g>
}
