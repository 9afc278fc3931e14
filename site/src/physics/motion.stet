// One tick of a mannequin's motion. This only proposes speeds, and never changes a figure.
import ../rules/body { Joint, Part, Posture }
import ../rules/figure { Figure, Limb }
import ../rules/room { Contact, Solid }
import ./dynamics { leverage }
import ./linear { Column, add_scaled, freedoms, rigid_freedoms, turn, zeros }
import ./solver { Constraint }

pub const ticks_per_second = 180
pub const tick_seconds: F64 = 1.0 / F64(ticks_per_second)

// A solid or a joint's limit that's further off than this is out of reach for one tick.
const nearby_cm = 6.0
const nearby_degrees = 12.0

// A flicked wrist can spin faster than the ticks can follow, so turns have a top speed.
const fastest_turn = 25.0

// `drag` is how thickly loose joints turn. At 1, an outstretched arm sinks 30° a second.
// A mannequin is strung with weak elastic, which draws it toward `slack`.
pub type Joints = loose(drag: F64, slack: Posture) | locked

// Heavier limbs have tighter joints.
table tightness(joint: Joint) -> F64 {
  :fixed    => 0.0
  :waist    => 1_600_000.0
  :neck     => 120_000.0
  :shoulder => 140_000.0
  :elbow    => 45_000.0
  :wrist    => 4_000.0
  :hip      => 400_000.0
  :knee     => 90_000.0
  :ankle    => 15_000.0
}

// `knock` is the strongest impulse that any solid gave, which is 0 if nothing was touched.
pub data Motion { speeds: Column, knock: F64 }

pub fn next(
  figure: Figure,
  speeds: Column,
  joints: Joints,
  solids: [Solid],
  grip: [Constraint] = [],
) -> Motion {
  limbs = figure.limbs()
  var masses = dynamics.masses(limbs)
  var momenta = masses.times(speeds)
  add_scaled(edit momenta, dynamics.forces(limbs, speeds), tick_seconds)

  contacts = room.contacts(limbs, solids, nearby_cm)
  var constraints = contacts.flat_map(contact => against(limbs, contact))
  from_solids = constraints.size
  constraints.extend(grip)
  if joints is :loose(drag, slack) {
    constraints.append(joint_stops(figure))

    for part in Part.all {
      strength = tightness(part.joint()) * tick_seconds
      stretch = (slack.bend(part) - figure.posture.bend(part)).to_radians()
      momenta[turn(part)] += strength * stretch * figure.sense(part)

      // Counting drag as extra mass keeps it stable, however thick it gets.
      masses.rows[turn(part)][turn(part)] += strength * drag
    }
  }

  inverse = masses.inverse(if joints is :locked { rigid_freedoms } else { freedoms })
  var after = inverse.times(momenta)
  impulses = solver.solve(edit after, inverse, constraints)
  for part in Part.all {
    after[turn(part)] = after[turn(part)].clamp(-fastest_turn, fastest_turn)
  }

  Motion { speeds: after, knock: impulses[..from_solids].max() else 0.0 }
}

// A limb may close its gap in this tick, but no more. An overlap is eased out, so it doesn't
// bounce.
fn against(limbs: [Limb], contact: Contact) -> List<Constraint> {
  (part, at, normal) = (contact.part, contact.at, contact.normal)
  target = -contact.gap / tick_seconds * (if contact.gap < 0.0 { 0.1 } else { 1.0 })
  [
    Constraint { direction: leverage(limbs, part, at, normal), target, effect: :pushes },
    Constraint { direction: leverage(limbs, part, at, normal.perpendicular()), effect: :rubs },
  ]
}

// A Posture would stop each joint anyway. These pass the jolt on to the rest of the body.
fn joint_stops(figure: Figure) -> List<Constraint> {
  var stops = List<Constraint>()
  for part in Part.all {
    if part == :hips { continue }
    (joint, bend) = (part.joint(), figure.posture.bend(part))
    for (leeway, away) in [(bend - joint.low, 1.0), (joint.high - bend, -1.0)] {
      if leeway > nearby_degrees { continue }
      var direction = zeros
      direction[turn(part)] = away * figure.sense(part)
      stops.push(Constraint {
        direction,
        target: -leeway.to_radians() / tick_seconds,
        effect: :pushes,
      })
    }
  }

  stops
}
