// Draws the furniture. The solid parts come from the same rods that a mannequin lands on.
import ../rules/room { Furniture, Prop, floor_y }

table color(kind: Furniture) -> Literal {
  :chair           => "#b2403c"
  :tea_table       => "#7a4a2e"
  :chaise          => "#8a3358"
  :ladder          => "#b9772f"
  :plinth or :bath => "#f7f3ea"
  :moon            => "#ffd75e"
}

pub view Piece(prop: Prop) {
  <g
    class="prop"
    data-kind={prop.kind.name}
    transform="translate({prop.x} {floor_y})"
    fill="none"
    stroke-linecap="round"
    stroke-linejoin="round"
  >
    <Frame kind={prop.kind}/>
    for i, rod in prop.kind.rods() key i {
      <line
        x1={rod.from.x}
        y1={rod.from.y}
        x2={rod.to.x}
        y2={rod.to.y}
        stroke={color(prop.kind)}
        stroke-width={2.0 * rod.radius}
      />
    }
    <Trim kind={prop.kind}/>
  </g>
}

// What's behind the solid parts.
view Frame(kind: Furniture) {
  match kind {
    :chair => <path
      d="M-22-36Q-28-18-22-2M25-36Q25-16 34-2M-24-35H31L51-119"
      stroke="#5d3722"
      stroke-width="5"
    />
    :tea_table => {
      <path d="M0-70V-22M-26-3Q-4-6 0-24Q4-6 26-3" stroke="#5d3722" stroke-width="6"/>
      <path d="M14-90L3-96M36-94Q47-92 36-82M25-100V-103" stroke="#3f7fa8" stroke-width="3.5"/>
      <path d="M17-76A14 13 0 1 1 33-76ZM-28-86H-12Q-13-76-20-76T-28-86Z" fill="#5b9cc4"/>
    }
    :chaise => <path
      d="M-68-20L-74-3M54-20L62-3M-78-18H64L106-62"
      stroke="#c79a3d"
      stroke-width="6"
    />
    :ladder => <path d="M-62-3L-6-152M34-152L58-3M-28-92H43" stroke="#8a5a2b" stroke-width="5"/>
    :plinth => <path d="M-28-82H28V0H-28Z" fill="#f7f3ea"/>
    :bath => {
      <path d="M-44-12L-52-3M42-12L50-3" stroke="#c79a3d" stroke-width="6"/>
      <path
        d="M-56-50h0M-38-53h0M-20-50h0M22-50h0M38-54h0M55-51h0"
        stroke="#fff"
        stroke-width="20"
      />
      <path d="M-68-48H67L50-16H-52Z" fill="#58b4d6"/>
    }
    :moon => {
      <path d="M-58-192V-440M42-272V-440" stroke="#ffffff55" stroke-width="1.5"/>
      <path
        d="M-62-190C-15-125 74-155 72-228Q68-258 45-275Q62-215 30-182Q-10-160-62-190Z"
        fill="#ffd75e"
      />
    }
  }
}

// What's painted on them.
view Trim(kind: Furniture) {
  match kind {
    :chaise => <path
      d="M-62-31H54L95-70"
      stroke="#c9709a"
      stroke-width="4"
      stroke-dasharray="0 21"
    />
    :plinth => <path
      d="M-34-74H34M-34-10H34M-20-66V-18M-7-66V-18M7-66V-18M20-66V-18"
      stroke="#cfc5b2"
      stroke-width="3"
    />
    :moon => <path
      d="M52-212Q57-206 62-211M33-174Q42-172 47-180"
      stroke="#b9832a"
      stroke-width="2"
    />
    else => {}
  }
}
