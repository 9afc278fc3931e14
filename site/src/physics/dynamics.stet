// Newton's laws for a jointed body. A mannequin's speeds are a Column, in centimeters and clockwise
// radians a second, where each part's turn is relative to its parent.
import ../rules/body { Part }
import ../rules/figure { Figure, Limb, total_mass }
import ../rules/geometry { Point, point }
import ./linear { Column, Matrix, across, add_scaled, down, turn, zeros }

// It's a little weaker than Earth's, which gives the eye time to follow a throw.
pub const gravity = 800.0

// How fast a point of `part` moves along `direction`, for each unit of each speed. It's also what a
// push there does to each momentum.
pub fn leverage(limbs: [Limb], part: Part, at: Point, direction: Point) -> Column {
  var column = zeros
  column[across] = direction.x
  column[down] = direction.y
  part.for_each_link(link => column[turn(link)] = (at - limbs[Int(link)].pivot).cross(direction))
  column
}

// The matrix that turns speeds into momenta.
pub fn masses(limbs: [Limb]) -> Matrix {
  var matrix = Matrix {}
  for limb in limbs {
    (part, bone, middle) = (limb.part, limb.part.bone, limb.rod.middle())
    matrix.add_outer_product(leverage(limbs, part, middle, point(1.0, 0.0)), bone.mass)
    matrix.add_outer_product(leverage(limbs, part, middle, point(0.0, 1.0)), bone.mass)

    var spin = zeros
    part.for_each_link(link => spin[turn(link)] = 1.0)
    length = bone.end - bone.start + 2.0 * bone.radius
    matrix.add_outer_product(spin, bone.mass * (length.powi(2) / 12.0 + bone.radius.powi(2) / 4.0))
  }

  matrix
}

// The pull of gravity, and the outward pull of each part that's swinging.
pub fn forces(limbs: [Limb], speeds: Column) -> Column {
  var spins = List<F64>(), total = zeros
  for limb in limbs {
    parent_spin = limb.part.parent.map(parent => spins[Int(parent)]) else 0.0
    spins.push(parent_spin + speeds[turn(limb.part)])

    var pull = point(0.0, gravity), outer = limb.rod.middle()
    limb.part.for_each_link(link => {
      pivot = limbs[Int(link)].pivot
      pull += (outer - pivot) * spins[Int(link)].powi(2)
      outer = pivot
    })

    add_scaled(edit total, leverage(limbs, limb.part, limb.rod.middle(), pull), limb.part.bone.mass)
  }

  total
}

// How fast the center of mass is moving.
pub fn velocity(figure: Figure, speeds: Column) -> Point {
  momenta = masses(figure.limbs()).times(speeds)
  point(momenta[across], momenta[down]) / total_mass
}
