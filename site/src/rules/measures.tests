import ./body { Posture }
import ./figure { Facing }
import ./geometry { Rod, direction, point, sampled_gap }
import ./room { Furniture, Prop }

const moon = Prop { kind: :moon, x: 500 }

fn posed(tilt: F64, facing: Facing, bends: [(Part, F64)]) -> Placed {
  Placed(
    :margot,
    Figure { position: point(500.0, 380.0), tilt, facing, posture: Posture.of(bends) },
    [],
  )
}

test "lean is the same to either side, and after any number of somersaults" {
  expect posed(each(30.0, -30.0, 390.0, -750.0), :left, []).measure(:lean) == 30
  expect posed(180.0, :left, []).measure(:lean) == 180
}

test "a figure that tips over backward faces the ceiling" {
  expect posed(90.0, :left, []).measure(:chest_to_ceiling) == 0
  expect posed(90.0, :right, []).measure(:chest_to_ceiling) == 180
  expect posed(0.0, :right, []).measure(:chest_to_ceiling) == 90
}

test "each arm is measured by itself" {
  placed =
    posed(0.0, :left, [(:far_upper_arm, 90.0), (:far_forearm, 90.0), (:near_upper_arm, 100.0)])
  expect placed.measure(:arm_lift(:far)) == 90 and placed.measure(:arm_lift(:near)) == 100

  // That's a forearm of 25 and half a hand of 13, which may round either way.
  expect placed.measure(:hand_height(:far)) is 31 | 32
}

test "each leg is measured by itself" {
  placed = posed(0.0, :right, [(:far_thigh, 120.0), (:far_foot, 60.0), (:near_shin, 50.0)])
  expect placed.measure(:hip_bend) == 120 and placed.measure(:knee_bend(:far)) == 0
  expect placed.measure(:knee_bend(:near)) == 50

  // The leg rises 85 sin 30°, and half the foot 7.5 sin 60° more.
  expect placed.measure(:foot_height(:far)) == 49
  expect placed.measure(:hip_height) == 120 and placed.measure(:knee_height(:near)) == 77
}

test "the measures swap sides when the limbs do" {
  placed = posed(0.0, :right, [
    (:near_upper_arm, 90.0), (:near_forearm, 90.0), (:far_upper_arm, 100.0),
    (:near_thigh, 120.0), (:near_foot, 60.0), (:far_shin, 50.0),
  ])
  expect placed.measure(:arm_lift(:near)) == 90 and placed.measure(:hand_height(:near)) is 31 | 32
  expect placed.measure(:hip_bend) == 120 and placed.measure(:knee_bend(:near)) == 0
  expect placed.measure(:knee_bend(:far)) == 50
  expect placed.measure(:foot_height(:near)) == 49 and placed.measure(:knee_height(:far)) == 77
}

test "a bend at the waist counts toward the lean" {
  // The neck is 40 sin 50° ahead of the hips, and 16 + 40 cos 50° above them.
  stooped = posed(0.0, each(Facing.all), [(:chest, 50.0)])
  expect stooped.measure(:lean) == 36 and stooped.measure(:chest_to_ceiling) == 126
}

// The touches of a standing figure, when a small ball is `gap` from the tip of its far foot.
fn near_ball(degrees_from_below: F64, gap: F64) -> Set<Touch> {
  posture = Posture.of([(:far_thigh, 60.0), (:far_shin, 60.0), (:far_foot, 60.0)])
  figure = Figure { position: point(500.0, 200.0), posture }
  center = figure.limb(:far_foot).rod.to + direction(180.0 + degrees_from_below) * (5.5 + gap)
  ball = Solid { rod: Rod { from: center, to: center, radius: 1.0 }, owner: :prop(moon) }
  Set.of(Placed(:margot, figure, [ball]).touches)
}

test "a part touches what's within 2.5 cm, which is beneath it up to 66° from straight down" {
  beneath = Touch { part: :far_foot, owner: :prop(moon), is_beneath: true, is_at_seat_level: false }

  expect near_ball(0.0, 2.4) == Set.of([beneath]) and near_ball(0.0, 2.6).size == 0
  expect near_ball(66.0, 2.4) == Set.of([beneath])
  expect near_ball(67.0, 2.4) == Set.of([Touch { ..beneath, is_beneath: false }])
}

// The touches of a figure whose thigh slopes down to a ball, which its knee rests on this far below
// the hip joint.
fn knee_on_ball(depth: F64) -> List<Touch> {
  posture =
    Posture.of([(:near_thigh, ((depth - 7.5) / 43.0).acos().to_degrees()), (:near_shin, 0.0)])
  figure = Figure { position: point(500.0, 200.0), posture }
  center = figure.limb(:near_shin).pivot + point(0.0, 8.5)
  ball = Solid { rod: Rod { from: center, to: center, radius: 1.0 }, owner: :prop(moon) }
  Placed(:margot, figure, [ball]).touches.filter(it => it.part == :near_thigh)
}

test "a touch is at seat level down to 25 cm below the hip joint" {
  expect knee_on_ball(24.9).any(it => it.is_beneath and it.is_at_seat_level)
  expect knee_on_ball(25.1).any(it => it.is_beneath)
  expect not knee_on_ball(25.1).any(it => it.is_at_seat_level)
}

type Offset = Int where -60 <= it <= 60
type Degrees = Int where -180 <= it <= 180

test "a figure's touches agree with sampling its limbs" (
  kind: Furniture,
  x: Offset,
  height: u8,
  tilt: Degrees,
  bends: List<(Part, Degrees)>,
) {
  posture = Posture.of(bends.map(((part, degrees)) => (part, F64(degrees))))
  figure = Figure { position: point(500.3 + F64(x), 480.3 - F64(height)), tilt: F64(tilt), posture }
  solids = room.solids([Prop { kind, x: 500 }], [Figure { position: point(470.0, 410.0) }])
  touches = Placed(:margot, figure, solids).touches
  for limb in figure.limbs() {
    var gaps = Map<Owner, F64>()
    for solid in solids {
      gaps[solid.owner] = min(gaps.get(solid.owner) else 1000.0, sampled_gap(limb.rod, solid.rod))
    }

    for owner, gap in gaps {
      // A limb that's through a solid has no contact there, and a Round never places such a figure.
      if gap < -4.0 { continue }
      is_touching = touches.any(it => it.part == limb.part and it.owner == owner)
      expect if is_touching { gap <= 2.6 } else { gap > 2.4 }
    }
  }
}
