// Draws a figure. Each part is drawn pointing up from its pivot, and then turned into place.
import ../rules/body { Bone, Part }
import ../rules/figure { Figure, Limb }

const back_to_front: List<Part> = [
  :far_hand, :far_forearm, :far_upper_arm, :far_foot, :far_shin, :far_thigh,
  :head, :hips, :chest,
  :near_foot, :near_thigh, :near_shin, :near_upper_arm, :near_forearm, :near_hand,
]

pub view Mannequin(
  figure: Figure,
  outfit: Int,
  is_locked: Bool = true,
  highlight: Part? = none,
  ...g,
) {
  live limbs = figure.limbs()

  <g class="mannequin outfit-{outfit}" class.locked={is_locked} ...>
    for part in back_to_front {
      <g
        class={part.name}
        class.far={part.name.starts_with("far")}
        class.highlight={highlight == part}
        transform={placement(@limbs[Int(part)], figure.facing.sign)}
      >
        <Shape bone={part.bone}/>
        if part == :head { <Hat outfit={outfit}/> }
      </g>
    }
  </g>
}

fn placement(limb: Limb, mirror: F64) -> Text {
  (x, y) = (limb.pivot.x.round_to(1), limb.pivot.y.round_to(1))
  "translate({x} {y}) rotate({limb.heading.round_to(1)}) scale({mirror} 1)"
}

view Shape(bone: Bone) {
  match bone {
    :hips => {
      <circle class="wood" cy="-16" r="8.5"/>
      <path class="trousers" d="M-9.5-15H9.5Q13-4 10 4Q0 14-10 5Q-14-4-9.5-15Z"/>
    }
    :chest => <path
      class="shirt"
      d="M-9.5-1Q0 2 9.5-1Q15-22 12-31Q8-41 0-41Q-10-41-12-30Q-13-18-9.5-1Z"
    />
    :head => {
      <path class="wood" d="M-4 3V-9H4V3Z"/>
      <path class="wood" d="M0-32Q11-32 11-20L14-14L10.5-13Q10-3 4-4Q-11-7-11-20Q-11-32 0-32Z"/>
      <circle class="cheek" cx="3" cy="-12.5" r="2.8"/>
      <path class="features" d="M3-19Q5.5-16.5 8-19M7-9Q8.5-8.5 9.5-9.5"/>
    }
    :upper_arm => <path class="shirt" d="M-6 0A6 6 0 0 0 6 0L4.5-29A4.5 4.5 0 0 0-4.5-29Z"/>
    :forearm => <path class="wood" d="M-4.5 0A4.5 4.5 0 0 0 4.5 0L3-25H-3Z"/>
    :hand => <path class="wood" d="M-3 0A3 3 0 0 0 3 0Q6-12 2-17Q-3-18-3-9L-7-10Q-8-6-3 0Z"/>
    :thigh => <path class="trousers" d="M-9 0A9 9 0 0 0 9 0L6.5-43A6.5 6.5 0 0 0-6.5-43Z"/>
    :shin => <path class="wood" d="M-5.5 0A5.5 5.5 0 0 0 5.5 0Q8-14 3.5-42A3.5 3.5 0 0 0-3.5-42Z"/>
    :foot => <path class="shoe" d="M4.5 6V-21Q-1-22-2-12L-5-4V5Z"/>
  }
  if bone is :upper_arm | :forearm | :thigh | :shin { <circle class="pin" r="2.4"/> }
}

view Hat(outfit: Int) {
  match outfit % 4 {
    0 => <path class="shirt" d="M-14-14Q-16-34 0-35Q11-35 12-26L17-23Q0-26-14-14Z"/>
    1 => <path class="shoe" d="M-16-24L-11-27Q-11-38 0-38Q11-38 11-27L16-25V-23.5Z"/>
    2 => <path class="hair" d="M10-26Q4-37-7-32A7 7 0 1 0-13-24Q-14-14-7-9Q-2-22 10-26Z"/>
    else => <path class="trousers" d="M-12-22Q-14-35 0-35Q9-34 19-24Z"/>
  }
}
