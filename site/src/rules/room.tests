import ./body { Posture }

fn touches(subject: Figure, obstacles: [Solid]) -> Set<(Part, Owner)> {
  Set.of(contacts(subject.limbs(), obstacles, 1.0).map(it => (it.part, it.owner)))
}

expect glass_left == 220.0 and glass_right == 880.0

test "a standing figure touches the floor with its feet, which pushes straight up" {
  standing = Figure { position: point(400.0, floor_y - 89.5) }
  found = contacts(standing.limbs(), solids([], []), 1.0)
  expect found.count(it => it.part == :near_foot) == 2
  expect found.all(it => it.owner == :floor and it.normal.y.is_near(-1.0, 0.001))
}

test "a figure in the air touches nothing" {
  expect touches(Figure { position: point(400.0, 200.0) }, solids([], [])).size == 0
}

test "a figure on a chair touches it where the chair stands" {
  posture = Posture.of([(:near_thigh, 90.0), (:far_thigh, 90.0)])
  seated = Figure { position: point(500.0, floor_y - 56.0), posture }
  chair = Prop { kind: :chair, x: 500 }
  expect touches(seated, solids([chair], [])).has((:hips, :prop(chair)))
  expect touches(seated, solids([Prop { kind: :chair, x: 700 }], [])).size == 0
}

test "a contact says which earlier figure it's with" {
  earlier = [Figure { position: point(700.0, 200.0) }, Figure { position: point(424.0, 200.0) }]
  found = touches(Figure { position: point(400.0, 200.0) }, solids([], earlier))
  expect found.has((:chest, :figure(1, :chest)))
}

test "a figure is clear until any one limb is over 4 cm into any one solid" {
  // The ends of the shins are 90 cm below the hips.
  expect is_clear(Figure { position: point(400.0, floor_y - 86.1) }, solids([], []))
  expect not is_clear(Figure { position: point(400.0, floor_y - 85.9) }, solids([], []))

  // The table's top passes through the middle of both thighs.
  standing = Figure { position: point(400.0, floor_y - 95.0) }
  expect not is_clear(standing, solids([Prop { kind: :tea_table, x: 400 }], []))
}
