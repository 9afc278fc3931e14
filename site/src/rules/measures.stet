// What can be seen of a mannequin that has come to rest: its angles, and what it's touching.
import ./body { Part, Side }
import ./figure { Facing, Figure, Limb }
import ./geometry { Point }
import ./names { Name }
import ./room { Owner, Solid }

// Parts this close to something look as if they're on it.
const touching_cm = 2.5

// A thigh that rests on something further than this below the hip joint is kneeling on it.
const seat_depth_cm = 25.0

pub data Touch {
  part: Part,
  owner: Owner,
  // The thing touched is under the part, and not beside it or above it.
  is_beneath: Bool,
  // It's touched no further below the hip joint than a seat can be.
  is_at_seat_level: Bool,
}

pub data Placed { name: Name, figure: Figure, touches: List<Touch> }

pub fn Placed.new(name: Name, figure: Figure, solids: [Solid]) -> Placed {
  claim result.name == name and identical(result.figure, figure)

  // No touch is made up, and no limb or solid is overlooked.
  claim every touch: Touch {
    result.touches.has(touch) == any limb in figure.limbs() {
      any solid in solids { touch.is_between(limb, solid, figure.position) }
    }
  }

  contacts = room.contacts(figure.limbs(), solids, touching_cm)
  touches = contacts.map(it => Touch {
    part: it.part,
    owner: it.owner,
    is_beneath: it.normal.y < -0.4,
    is_at_seat_level: it.at.y - figure.position.y <= seat_depth_cm,
  })

  Placed { name, figure, touches }
}

// The touch names this limb and this solid, which come within 2.5 cm. The solid is beneath if the
// way from it to the limb is within 66° of straight up. They meet at seat level if it's no more
// than 25 cm below the hip joint.
spec fn Touch.is_between(self, limb: Limb, solid: Solid, hip_joint: Point) -> Bool {
  @part == limb.part and @owner == solid.owner and any at: Point, way: Point {
    room.are_close(limb, solid, 2.5, at, way)
      and @is_beneath == (way.y < -0.4)
      and @is_at_seat_level == (at.y - hip_joint.y <= 25.0)
  }
}

pub type Measure =
  | lean
  | chest_to_ceiling
  | hip_bend
  | knee_bend(Side)
  | arm_lift(Side)
  | hand_height(Side)
  | foot_height(Side)
  | knee_height(Side)
  | hip_height

pub fn Measure.unit(self) -> Str {
  if self is :hand_height(_) | :foot_height(_) | :knee_height(_) | :hip_height {
    " cm"
  } else {
    "°"
  }
}

pub fn Measure.reading(self, value: Int) -> Text {
  side = if value < 0 { "below" } else { "above" }
  match self {
    :lean => "{value}° from upright"
    :chest_to_ceiling => "{value}° from facing the ceiling"
    :hip_bend => "{value}° at the hip"
    :knee_bend(_) => "{value}° at the knee"
    :arm_lift(_) => "{value}° at the shoulder"
    :hand_height(_) => "{value.abs()} cm {side} the shoulder"
    :foot_height(_) => "{value.abs()} cm {side} the hips"
    :knee_height(_) | :hip_height => "{value} cm off the floor"
  }
}

// It's rounded before it's judged, so the number that a player is shown is the one that counted.
pub fn Placed.measure(self, measure: Measure) -> Int {
  (figure, posture) = (@figure, @figure.posture)
  exact = match measure {
    :lean => from_upright(spine_heading(figure))
    :chest_to_ceiling => from_upright(spine_heading(figure) + 90.0 * figure.facing.sign)
    :hip_bend => max(posture.bend(:near_thigh), posture.bend(:far_thigh))
    :knee_bend(side) => posture.bend(side.shin)
    :arm_lift(side) => posture.bend(side.upper_arm)
    :hand_height(side) => figure.limb(side.upper_arm).pivot.y - level(figure, side.hand)
    :foot_height(side) => figure.position.y - level(figure, side.foot)
    :knee_height(side) => room.floor_y - figure.limb(side.shin).pivot.y
    :hip_height => room.floor_y - figure.position.y
  }

  exact.round().to_int_clamped()
}

// Both angles come from the spine's one heading, and rounding them leaves no overlap.
pub proof fn flat_is_far_from_upright(placed: Placed) {
  claim if 0 <= placed.measure(:lean) < 60 { placed.measure(:chest_to_ceiling) > 30 }

  heading = spine_heading(placed.figure)
  quarter_turn_apart(heading, placed.figure.facing)
  rounds_at_halves(from_upright(heading))
  rounds_at_halves(from_upright(heading + 90.0 * placed.figure.facing.sign))
}

proof fn quarter_turn_apart(heading: F64, facing: Facing) {
  claim if from_upright(heading) < 59.5 { from_upright(heading + 90.0 * facing.sign) >= 30.5 }

  if from_upright(heading) < 59.5 {
    prove -420.0 <= heading <= 420.0
    prove from_upright(heading + 90.0) >= 30.5
    if heading > 180.0 {
      prove 300.0 < heading < 419.5
      prove 210.0 <= heading + -90.0 <= 329.5
      prove from_upright(heading + -90.0) >= 30.5
    } else if heading < -180.0 {
      prove heading <= -300.5
      prove heading + -90.0 <= -390.5
      prove from_upright(heading + -90.0) >= 30.5
    } else {
      prove -59.5 < heading < 59.5
      prove -150.0 <= heading + -90.0 <= -30.5
      prove from_upright(heading + -90.0) >= 30.5
    }
  }
}

proof fn rounds_at_halves(degrees: F64) {
  claim if 0 <= degrees.round().to_int_clamped() < 60 { degrees < 59.5 }
  claim if degrees >= 30.5 { degrees.round().to_int_clamped() > 30 }
}

// A spot of the body that a pose can want on the floor.
pub type Spot = hips | knee(Side)

pub fn Spot.height(self) -> Measure {
  if self is :knee(side) { :knee_height(side) } else { :hip_height }
}

// The part that would meet the floor there. A thigh is thicker than a shin, so a knee is its end.
pub fn Spot.part(self) -> Part {
  if self is :knee(side) { side.thigh } else { :hips }
}

fn level(figure: Figure, part: Part) -> F64 { figure.limb(part).rod.middle().y }

// The heading of the line from the hips to the neck.
fn spine_heading(figure: Figure) -> F64 {
  spine = figure.limb(:head).pivot - figure.position
  spine.x.atan2(-spine.y).to_degrees()
}

// The shorter way round to upright, from a heading of less than a full turn either way.
fn from_upright(heading: F64) -> F64 { min(heading.abs(), (360.0 - heading.abs()).abs()) }
