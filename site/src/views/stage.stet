// The picture in which the game is played.
import ../art/backdrop { Backdrop }
import ../art/furniture { Piece }
import ../art/mannequin { Mannequin }
import ../art/shop
import ../art/street { Street }
import ../rules/flight { Flight }
import ../rules/geometry { point }
import ../rules/hold { Hold }
import ../rules/measures { Placed }
import ../rules/remarks
import ../rules/room { Prop, floor_y }
import ../state/aiming
import ../state/arranging
import ../state/game
import ../state/pointer
import ../state/showing

const arc_dots = 22

pub view Stage() {
  live hand = match game.now.phase {
    :holding(held) => held.grip_point()
    :thrown(_) => point(128.0, 200.0)
    else => point(88.0, 268.0)
  }

  <svg
    id="stage"
    class.can-grab={aiming.hovered is not none}
    class.can-slide={arranging.is_over_a_piece or arranging.carried is not none}
    class.can-pick={game.can_pick}
    class.picking={game.picked is not none}
    class.holding={game.grip is not none}
    viewBox="0 0 {shop.width} {shop.height}"
    role="img"
    aria-label="The shop window"
    tabindex="-1"
    on.keydown.space.prevent={}
    on.keydown.escape={arranging.put_back()}
    on.pointerdown={pointer.press(event)}
    on.pointermove={pointer.move(event)}
    on.pointerup={pointer.release(event)}
    on.pointercancel={pointer.cancel(event)}
    on.pointerleave={aiming.leave()}
  >
    <Backdrop display={game.scene.backdrop()}/>
    <shop.Stockroom/>
    if not game.scene.is_free_play() { <WallClock seconds_left={game.seconds_left}/> }
    for prop in arranging.props key prop.kind { <Piece prop={prop}/> }
    <shop.Dresser hand={@hand}/>
    <Figures/>
    <Current/>
    <shop.Shopfront/>
    if arranging.carried is some(prop) { <Width prop={prop}/> }
    if not game.is_open and game.window.last() is some(latest) {
      <Tag
        placed={latest}
        label={remarks.label(game.window.size - 1, game.window, game.roles)}
        key={game.window.size}
      />
    }
    if game.picked_number is some(number) { <NameTag placed={game.window[number]}/> }
    match game.now.phase {
      :holding(held) => <Aim held={held}/>
      :thrown(thrown) if thrown.landed_for is not none => <LockTimer thrown={thrown}/>
      :open => <Street crowd={if game.scene.is_free_play() { 3 } else { game.stars }}/>
      :ready if not game.now.has_begun and arranging.carried is none => <Invitation/>
      else => {}
    }
  </svg>
}

// The browser knows which figure is in front at any point, down to the brim of a hat.
view Figures() {
  <filter id="halo" x="-30%" y="-60%" width="160%" height="220%" color-interpolation-filters="sRGB">
    <feMorphology in="SourceAlpha" operator="dilate" radius="5.5" result="edge"/>
    <feMorphology in="SourceAlpha" operator="dilate" radius="3.5"/>
    <feColorMatrix values="0 0 0 0 1  0 0 0 0 1  0 0 0 0 1  0 0 0 1 0" result="glow"/>
    <feMerge>
      <feMergeNode in="edge"/>
      <feMergeNode in="glow"/>
      <feMergeNode in="SourceGraphic"/>
    </feMerge>
  </filter>
  <g id="placed">
    for placed in showing.window key placed.name {
      <Mannequin
        figure={placed.figure}
        outfit={placed.name.outfit()}
        filter={if game.picked == placed.name { "url(#halo)" } else { none }}
        on.pointerdown={pointer.press(event, on_figure: placed.name)}
      />
    }
  </g>
}

view Current() {
  if game.now.current() is some(figure) and game.current_name is some(name) {
    <g id="current" key={name}>
      <Mannequin
        figure={figure}
        outfit={name.outfit()}
        is_locked={game.is_locked}
        highlight={aiming.hovered}
      />
    </g>
  }
}

// Marks the room that a carried piece takes up, in red where it doesn't fit.
view Width(prop: Prop) {
  <rect
    class="width"
    class.misfit={arranging.is_misfit}
    x={prop.x - prop.kind.left}
    y="200"
    width={prop.kind.left + prop.kind.right}
    height={floor_y - 200.0}
  />
}

view WallClock(seconds_left: Int) {
  <g class="clock" class.late={seconds_left <= 10} transform="translate(102 78)">
    <circle class="dial" r="54"/>
    <circle
      class="remaining"
      r="46"
      pathLength="60"
      stroke-dasharray="0 {60 - seconds_left} 60"
      transform="rotate(-90)"
    />
    <text id="seconds" y="9">"{seconds_left}"</text>
    <text class="small-print" y="25">"TO OPENING"</text>
  </g>
}

// Names the latest figure's pose, and then fades.
view Tag(placed: Placed, label: Str) {
  live x = placed.figure.center_of_mass().x.clamp(400.0, 700.0).round()
  live top = placed.figure.limbs().map(limb => limb.rod.to.y).min() else 0.0

  <text class="tag" x={@x} y={max(@top - 36.0, 120.0).round()}>{label}</text>
}

// Points down at the picked figure's head.
view NameTag(placed: Placed) {
  live head = placed.figure.limb(:head).rod.middle()

  <g id="name-tag" transform="translate({@head.x.round()} {max(@head.y - 24.0, 52.0).round()})">
    <path d="M-8-12L0 0L8-12Z"/>
    <g transform="translate({(@head.x.clamp(70.0, 830.0) - @head.x).round()} 0)">
      <rect x="-66" y="-46" width="132" height="35" rx="9"/>
      <text y="-20">{placed.name.label}</text>
    </g>
  </g>
}

view Invitation() {
  <g class="invitation">
    <path d="M242 300H448q10 0 10 10v48q0 10-10 10H242q-10 0-10-10v-6L170 356L232 330V310q0-10 10-10Z"/>
    <text x="345" y="329">"Grab any limb,"</text>
    <text x="345" y="352">"drag over here, let go."</text>
  </g>
}

view Aim(held: Hold) {
  live path = held.arc_to(aiming.target)

  <g class="aim">
    for dot in 2..arc_dots {
      at = @path.at(@path.seconds_to_target * F64(dot) / F64(arc_dots))
      <circle cx={at.x.round_to(1)} cy={at.y.round_to(1)} r="3.5"/>
    }
    <circle id="target" cx={aiming.target.x.round()} cy={aiming.target.y.round()} r="12"/>
  </g>
}

// A ring over the figure, which closes as its joints lock.
view LockTimer(thrown: Flight) {
  live center = thrown.figure.center_of_mass()

  <g class="timer" transform="translate({@center.x.round()} {@center.y.round() - 105.0})">
    <circle class="face" r="21"/>
    <circle
      class="ring"
      r="17"
      pathLength="100"
      stroke-dasharray="{(100.0 * thrown.stiffness()).round()} 100"
      transform="rotate(-90)"
    />
    <text y="5">
      if thrown.is_locked() { "set" } else { {(2.0 - 2.0 * thrown.stiffness()).to_fixed(1)} }
    </text>
  </g>
}
