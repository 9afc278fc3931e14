// A mannequin at some place in the shop. Its limbs' positions are worked out from its joints, so
// they can't come apart or disagree with them.
import json { Json }
import ./body { Part, Posture }
import ./geometry { Point, Rod, direction, point }

pub table Facing | sign: F64 {
  left           | -1.0
  right          | 1.0
}

pub Facing is Json

// `position` is that of the hip joints, and `tilt` is how far clockwise the hips have turned.
pub data Figure {
  position: Point,
  tilt: F64 = 0.0,
  facing: Facing = :left,
  posture: Posture = Posture(),
}

pub Figure is Json

// Where one part is. Its `heading` is in degrees clockwise from straight up.
pub data Limb { key part: Part, pivot: Point, heading: F64, rod: Rod }

// How many degrees clockwise a part turns for each degree that its joint bends.
pub fn Figure.sense(self, part: Part) -> F64 { @facing.sign * part.joint().sense }

// Every part, in the order of `Part.all`.
pub fn Figure.limbs(self) -> List<Limb> {
  claim never panics
  claim result.size == Part.all.size and every i, limb in result { Int(limb.part) == i }

  var limbs = List<Limb>()
  for part in Part.all {
    bone = part.bone
    var pivot = @position, heading = @tilt
    if part.parent is some(parent) {
      above = limbs[Int(parent)]
      pivot = above.pivot + direction(above.heading) * bone.mount
      heading = above.heading + @facing.sign * bone.joint.rest + @sense(part) * @posture.bend(part)
    }

    along = direction(heading)
    rod = Rod {
      from: pivot + along * bone.start,
      to: pivot + along * bone.end,
      radius: bone.radius,
    }

    limbs.push(Limb { part, pivot, heading, rod })
  }

  limbs
}

pub fn Figure.limb(self, part: Part) -> Limb { @limbs()[Int(part)] }

pub const total_mass: F64 = Part.all.sum(part => part.bone.mass)

pub fn Figure.center_of_mass(self) -> Point {
  var moment = point(0.0, 0.0)
  for limb in @limbs() { moment += limb.rod.middle() * limb.part.bone.mass }
  moment / total_mass
}

// How far `target` is from the nearest of its limbs.
pub fn Figure.distance(self, target: Point) -> F64 {
  @limbs().map(limb => limb.rod.distance(target)).min() else panic("it has no limbs")
}

// The part that's nearest to `target`, unless none is within `reach`.
pub fn Figure.part_at(self, target: Point, reach: F64) -> Part? {
  limbs = @limbs()

  // Going by center lines lets a thin arm be picked from in front of the chest.
  nearest = try limbs.min_by(limb => (limb.rod.nearest(target) - target).length())
  if nearest.rod.distance(target) <= reach { nearest.part } else { none }
}
