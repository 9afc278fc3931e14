// The painted wall at the back of each day's window.
import ../rules/displays { Display }

table paints(display: Display) -> (Literal, Literal) {
  :tea         => ("#f6dfbd", "#efcfa4")
  :friends     => ("#cfdfc0", "#b7cfa8")
  :decorating  => ("#efe7d8", "#9cc7d9")
  :proposal    => ("#3b4584", "#56569c")
  :spa         => ("#b4e0da", "#9bd1cb")
  :circus      => ("#1f3a52", "#2b4f6b")
  :after_hours => ("#a99bcb", "#9a8bc0")
}

pub view Backdrop(display: Display) {
  (wall, pattern) = paints(display)

  <rect x="210" y="60" width="680" height="440" fill={wall}/>
  <g fill="none" stroke={pattern}><Mural display={display}/></g>
  <g fill="url(#lamplight)">
    for x in [350, 550, 750] { <path d="M{x - 14} 80h28l100 420h-228Z"/> }
  </g>
  <rect x="210" y="486" width="680" height="14" fill="#00000018"/>
}

// Dashed strokes make the rows of stripes, tiles, stars and bulbs.
view Mural(display: Display) {
  match display {
    :tea => {
      <path d="M220 280H890" stroke-width="440" stroke-dasharray="22 22"/>
      <ellipse cx="550" cy="220" rx="74" ry="54" fill="#cfe3e0" stroke="#d1a552" stroke-width="8"/>
      <path
        d="M484 236Q515 200 548 232Q585 208 616 236Q598 269 550 270Q502 269 484 236Z"
        fill="#a5c39a"
        stroke="none"
      />
      <circle cx="574" cy="200" r="11" fill="#fbe9a8" stroke="none"/>
    }
    :friends => {
      <path d="M350 500V290M560 500V250M780 500V300" stroke-width="14"/>
      <path d="M350 260h0M560 215v-20M780 270h0" stroke-width="140" stroke-linecap="round"/>
    }
    :decorating => <path
      d="M250 60V500M310 60V500M370 60V440M430 60V330M490 60V360M550 60V230M610 60V150"
      stroke-width="64"
      stroke-linecap="round"
    />
    :proposal => {
      <path
        d="M250 470h0M340 500h0M450 480h0M690 500h0M800 470h90"
        stroke-width="170"
        stroke-linecap="round"
      />
      <path
        d="M240 150L860 125L250 215L870 260L240 320L860 350"
        stroke="#fff3c4"
        stroke-width="4"
        stroke-linecap="round"
        stroke-dasharray="0 67 0 131 0 89"
      />
    }
    :spa => {
      <path d="M220 280H890" stroke-width="440" stroke-dasharray="3 41"/>
      <path d="M550 60V500" stroke-width="680" stroke-dasharray="3 41"/>
    }
    :circus => {
      <path d="M220 280H890" stroke-width="440" stroke-dasharray="44 44"/>
      <path
        d="M220 110Q385 200 550 110Q715 200 880 110"
        stroke="#ffe59a"
        stroke-width="9"
        stroke-linecap="round"
        stroke-dasharray="0 26"
      />
    }
    :after_hours => for radius in [90, 180, 270] {
      <path d="M{550 - radius} 500V420a1 1 0 0 1 {2 * radius} 0V500" stroke-width="44"/>
    }
  }
}
