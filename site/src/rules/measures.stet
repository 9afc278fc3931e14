// What can be seen of a mannequin that has come to rest: its angles, and what it's touching.
import ./body { Part }
import ./figure { Figure, Limb }
import ./geometry { Point }
import ./room { Owner, Solid }

// Parts this close to something look as if they're on it.
const touching_cm = 2.5

// `is_beneath` is true if the thing touched is under the part, and not beside it or above it.
pub data Touch { part: Part, owner: Owner, is_beneath: Bool }

pub data Placed { figure: Figure, touches: List<Touch> }

pub fn Placed.new(figure: Figure, solids: [Solid]) -> Placed {
  claim identical(result.figure, figure)

  // No touch is made up, and no limb or solid is overlooked.
  claim every touch: Touch {
    result.touches.has(touch) == any limb in figure.limbs() {
      any solid in solids { touch.is_between(limb, solid) }
    }
  }

  contacts = room.contacts(figure.limbs(), solids, touching_cm)
  touches =
    contacts.map(it => Touch { part: it.part, owner: it.owner, is_beneath: it.normal.y < -0.4 })
  Placed { figure, touches }
}

// The touch names this limb and this solid, which come within 2.5 cm. The solid is beneath if the
// way from it to the limb is within 66° of straight up.
spec fn Touch.is_between(self, limb: Limb, solid: Solid) -> Bool {
  @part == limb.part and @owner == solid.owner and any way: Point {
    room.are_close(limb, solid, 2.5, way) and @is_beneath == (way.y < -0.4)
  }
}

pub type Measure =
  | lean
  | chest_to_ceiling
  | hip_bend
  | raised_knee_bend
  | lower_knee_bend
  | arm_lift
  | hand_height
  | foot_height
  | knee_height
  | hip_height

pub fn Measure.unit(self) -> Str {
  if self is :hand_height | :foot_height | :knee_height | :hip_height { " cm" } else { "°" }
}

pub fn Measure.reading(self, value: Int) -> Text {
  side = if value < 0 { "below" } else { "above" }
  match self {
    :lean => "{value}° from upright"
    :chest_to_ceiling => "{value}° from facing the ceiling"
    :hip_bend => "{value}° at the hip"
    :raised_knee_bend | :lower_knee_bend => "{value}° at the knee"
    :arm_lift => "{value}° at the shoulder"
    :hand_height => "{value.abs()} cm {side} the shoulder"
    :foot_height => "{value.abs()} cm {side} the hips"
    :knee_height | :hip_height => "{value} cm off the floor"
  }
}

// It's rounded before it's judged, so the number that a player is shown is the one that counted.
pub fn Placed.measure(self, measure: Measure) -> Int {
  (figure, posture) = (@figure, @figure.posture)
  (upper_arm, hand) = higher_arm(figure)
  (shin, foot) = higher_leg(figure)
  exact = match measure {
    :lean => from_upright(spine_heading(figure))
    :chest_to_ceiling => from_upright(spine_heading(figure) + 90.0 * figure.facing.sign)
    :hip_bend => max(posture.bend(:near_thigh), posture.bend(:far_thigh))
    :raised_knee_bend => posture.bend(shin)
    :lower_knee_bend => posture.bend(lower_shin(figure))
    :arm_lift => posture.bend(upper_arm)
    :hand_height => figure.limb(upper_arm).pivot.y - level(figure, hand)
    :foot_height => figure.position.y - level(figure, foot)
    :knee_height => room.floor_y - figure.limb(lower_shin(figure)).pivot.y
    :hip_height => room.floor_y - figure.position.y
  }

  exact.round().to_int_clamped()
}

// A spot of the body that a pose can want on the floor.
pub table Spot | height: Measure {
  hips         | :hip_height
  knee         | :knee_height
}

// The part that would meet the floor there. A thigh is thicker than a shin, so a knee is its end.
pub fn Placed.part_at(self, spot: Spot) -> Part {
  match spot {
    :hips => :hips
    :knee => if lower_shin(@figure) == :near_shin { :near_thigh } else { :far_thigh }
  }
}

fn level(figure: Figure, part: Part) -> F64 { figure.limb(part).rod.middle().y }

// The upper arm and the hand on the side whose hand is higher.
fn higher_arm(figure: Figure) -> (Part, Part) {
  is_near = level(figure, :near_hand) <= level(figure, :far_hand)
  if is_near { (:near_upper_arm, :near_hand) } else { (:far_upper_arm, :far_hand) }
}

// The shin and the foot on the side whose foot is higher.
fn higher_leg(figure: Figure) -> (Part, Part) {
  is_near = level(figure, :near_foot) <= level(figure, :far_foot)
  if is_near { (:near_shin, :near_foot) } else { (:far_shin, :far_foot) }
}

// The shin whose knee is lower.
fn lower_shin(figure: Figure) -> Part {
  is_near = figure.limb(:near_shin).pivot.y >= figure.limb(:far_shin).pivot.y
  if is_near { :near_shin } else { :far_shin }
}

// The heading of the line from the hips to the neck.
fn spine_heading(figure: Figure) -> F64 {
  spine = figure.limb(:head).pivot - figure.position
  spine.x.atan2(-spine.y).to_degrees()
}

fn from_upright(heading: F64) -> F64 { ((heading + 180.0).floor_mod(360.0) - 180.0).abs() }
