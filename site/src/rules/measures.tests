import ./body { Posture }
import ./figure { Facing }
import ./geometry { point }

fn posed(tilt: F64, facing: Facing, bends: [(Part, F64)]) -> Placed {
  Placed(Figure { position: point(500.0, 380.0), tilt, facing, posture: Posture.of(bends) }, [])
}

test "lean is the same to either side, and after any number of somersaults" {
  expect posed(each(30.0, -30.0, 390.0, -750.0), :left, []).measure(:lean) == 30
  expect posed(180.0, :left, []).measure(:lean) == 180
}

test "a figure that tips over backward faces the ceiling" {
  expect posed(90.0, :left, []).measure(:chest_to_ceiling) == 0
  expect posed(90.0, :right, []).measure(:chest_to_ceiling) == 180
  expect posed(0.0, :right, []).measure(:chest_to_ceiling) == 90
}

test "the arm that's measured is the one whose hand is higher" {
  placed =
    posed(0.0, :left, [(:far_upper_arm, 90.0), (:far_forearm, 90.0), (:near_upper_arm, 100.0)])
  expect placed.measure(:arm_lift) == 90

  // That's a forearm of 25 and half a hand of 13, which may round either way.
  expect placed.measure(:hand_height) is 31 | 32
}

test "a kick is measured on the higher leg, and a kneel on the lower" {
  placed = posed(0.0, :right, [(:far_thigh, 120.0), (:far_foot, 60.0), (:near_shin, 50.0)])
  expect placed.measure(:hip_bend) == 120 and placed.measure(:raised_knee_bend) == 0
  expect placed.measure(:lower_knee_bend) == 50

  // The leg rises 85 sin 30°, and half the foot 7.5 sin 60° more.
  expect placed.measure(:foot_height) == 49
  expect placed.measure(:hip_height) == 120 and placed.measure(:knee_height) == 77
}
