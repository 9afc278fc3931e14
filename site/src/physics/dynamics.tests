import ../rules/body { Posture }
import ./linear { freedoms }

const crooked = Figure {
  position: point(300.0, 200.0),
  tilt: 20.0,
  posture: Posture.of([(:near_thigh, 70.0), (:near_shin, 40.0), (:far_upper_arm, 120.0)]),
}

test "a figure that's dropped falls all in one piece" {
  limbs = crooked.limbs()
  gains = masses(limbs).inverse(freedoms).times(forces(limbs, zeros))
  for i in 0..freedoms {
    expect gains[i].is_near(if i == down { gravity } else { 0.0 }, 1e-6)
  }
}

test "leverage agrees with how far a foot moves when a joint is nudged" (part: Part) {
  var nudged = crooked
  nudged.posture.bend_to(part, crooked.posture.bend(part) + 0.001)
  if part == :hips { nudged.tilt += 0.001 * crooked.sense(part) }

  toe = crooked.limb(:near_foot).rod.to
  moved = nudged.limb(:near_foot).rod.to.x - toe.x
  predicted = leverage(crooked.limbs(), :near_foot, toe, point(1.0, 0.0))[turn(part)]
  expect (moved / (0.001 * crooked.sense(part)).to_radians()).is_near(predicted, 0.01)
}
