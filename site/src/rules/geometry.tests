test "distance is measured from a rod's side, or from its nearer end" {
  rod = Rod { from: point(0.0, 0.0), to: point(10.0, 0.0), radius: 2.0 }
  expect rod.distance(point(4.0, 7.0)) == 5.0
  expect rod.distance(point(13.0, 4.0)) == 3.0
  expect rod.distance(point(4.0, 1.0)) == -1.0
}

test "a rod with no length is a disc" {
  disc = Rod { from: point(1.0, 1.0), to: point(1.0, 1.0), radius: 2.0 }
  expect disc.distance(point(4.0, 5.0)) == 3.0
}

// A slow, plain version of `Rod.gap`. It can be over by a 200th of the first rod's length.
pub fn sampled_gap(rod: Rod, other: Rod) -> F64 {
  var least = other.distance(rod.from)
  for step in 1..=100 {
    least = min(least, other.distance(rod.from.mix(rod.to, F64(step) / 100.0)))
  }

  least - rod.radius
}

type Small = Int where 0 <= it <= 40

fn rod_between(ends: [Small; 4], radius: F64) -> Rod {
  Rod { from: point(F64(ends[0]), F64(ends[1])), to: point(F64(ends[2]), F64(ends[3])), radius }
}

test "rods that cross overlap, however far their ends are from each other" {
  expect rod_between([0, 20, 40, 20], 2.0).gap(rod_between([20, 0, 20, 40], 3.0)) == -5.0
}

test "a gap agrees with sampling, and the quick test never hides one" (
  a: [Small; 4],
  b: [Small; 4],
) {
  (rod, other) = (rod_between(a, 2.0), rod_between(b, 3.0))
  expect -1e-9 <= sampled_gap(rod, other) - rod.gap(other) <= 0.3
  expect rod.might_reach(other, rod.gap(other) + 1e-9)
}

test "the bounds of some rods might reach whatever one of them might" (
  ends: [[Small; 4]; 3],
  x: Small,
  y: Small,
) {
  rods = [rod_between(ends[0], 1.0), rod_between(ends[1], 6.0), rod_between(ends[2], 2.0)]
  speck = rod_between([x, y, x, y], 0.0)
  expect bounds(rods).might_reach(speck, 0.0) or not rods.any(rod => rod.might_reach(speck, 0.0))
}
