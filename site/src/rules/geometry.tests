test "distance is measured from a rod's side, or from its nearer end" {
  rod = Rod { from: point(0.0, 0.0), to: point(10.0, 0.0), radius: 2.0 }
  expect rod.distance(point(4.0, 7.0)) == 5.0
  expect rod.distance(point(13.0, 4.0)) == 3.0
  expect rod.distance(point(4.0, 1.0)) == -1.0
}

test "a rod with no length is a disc" {
  disc = Rod { from: point(1.0, 1.0), to: point(1.0, 1.0), radius: 2.0 }
  expect disc.distance(point(4.0, 5.0)) == 3.0
}
