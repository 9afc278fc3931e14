import ./body { Bone }

fn is_at(found: Point, x: F64, y: F64) -> Bool { (found - point(x, y)).length() < 0.001 }

test "a figure at attention has its head over its ankles, and its toes to the front" {
  figure = Figure { position: point(100.0, 200.0), facing: :right }
  expect is_at(figure.limb(:head).rod.to, 100.0, 123.0)
  expect is_at(figure.limb(:near_foot).pivot, 100.0, 285.0)
  expect is_at(figure.limb(:near_foot).rod.to, 117.0, 285.0)
}

test "a hip bends forward and a knee backward, whichever way the figure faces" (facing: Facing) {
  posture = Posture.of([(:near_thigh, 90.0), (:near_shin, 90.0)])
  figure = Figure { position: point(0.0, 0.0), facing, posture }
  expect is_at(figure.limb(:near_shin).pivot, 43.0 * facing.sign, 0.0)
  expect is_at(figure.limb(:near_foot).pivot, 43.0 * facing.sign, 42.0)
  expect is_at(figure.limb(:far_foot).pivot, 0.0, 85.0)
}

test "tilting turns the whole figure clockwise" (facing: Facing) {
  figure = Figure { position: point(0.0, 0.0), tilt: 90.0, facing }
  expect is_at(figure.limb(:head).rod.to, 77.0, 0.0)
}

// Where a part points, clockwise from straight up, if only its own joint is bent, by 20°.
table bent_heading(bone: Bone) -> F64 {
  :hips                                     => 0.0
  :chest or :head                           => 20.0
  :upper_arm or :forearm or :hand or :thigh => 160.0
  :shin                                     => 200.0
  :foot                                     => 110.0
}

test "each joint turns its limb by its own angle, and the right way" (part: Part, facing: Facing) {
  figure = Figure { position: point(0.0, 0.0), facing, posture: Posture.of([(part, 20.0)]) }
  rod = figure.limb(part).rod
  length = part.bone.end - part.bone.start
  expected = direction(facing.sign * bent_heading(part.bone)) * length
  expect is_at(rod.to - rod.from, expected.x, expected.y)
}
