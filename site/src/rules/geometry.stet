// Points and rods, in centimeters. As in SVG, y points down.
import vectors { Vec2 }

pub type Point = Vec2<F64>

pub fn point(x: F64, y: F64) -> Point { vectors.vec2(x, y) }

// The unit vector that's `degrees` clockwise from straight up.
pub fn direction(degrees: F64) -> Point {
  point(degrees.to_radians().sin(), -degrees.to_radians().cos())
}

// All that's within `radius` of a line segment. Every solid thing in the shop is made of these.
pub data Rod { from: Point, to: Point, radius: F64 }

pub fn Rod.middle(self) -> Point { (@from + @to) / 2.0 }

// The point of the rod's center line that's nearest to `target`.
pub fn Rod.nearest(self, target: Point) -> Point {
  span = @to - @from
  if span.length_squared() == 0.0 { return @from }
  @from + span * ((target - @from).dot(span) / span.length_squared()).clamp(0.0, 1.0)
}

// How far `target` is from the rod's surface. It's negative inside the rod.
pub fn Rod.distance(self, target: Point) -> F64 { (target - @nearest(target)).length() - @radius }

// Each end of either center line, paired with the nearest point of the other. This rod's point
// comes first. Rods that don't cross are closest at one of these pairs.
pub fn Rod.near_points(self, other: Rod) -> [(Point, Point); 4] {
  [
    (@from, other.nearest(@from)),
    (@to, other.nearest(@to)),
    (@nearest(other.from), other.from),
    (@nearest(other.to), other.to),
  ]
}

// How far apart two rods' surfaces are. It's negative if they overlap.
pub fn Rod.gap(self, other: Rod) -> F64 {
  if @divides(other) and other.divides(self) { return -@radius - other.radius }
  min(
    min(@distance(other.from), @distance(other.to)) - other.radius,
    min(other.distance(@from), other.distance(@to)) - @radius,
  )
}

// Whether the ends of `other` are on opposite sides of this rod's line.
fn Rod.divides(self, other: Rod) -> Bool {
  span = @to - @from
  span.cross(other.from - @from) * span.cross(other.to - @from) < 0.0
}

// A quick test by bounding boxes. If it's false, the rods are more than `within` apart.
pub fn Rod.might_reach(self, other: Rod, within: F64) -> Bool {
  reach = @radius + other.radius + within
  min(@from.x, @to.x) - reach <= max(other.from.x, other.to.x)
    and min(other.from.x, other.to.x) - reach <= max(@from.x, @to.x)
    and min(@from.y, @to.y) - reach <= max(other.from.y, other.to.y)
    and min(other.from.y, other.to.y) - reach <= max(@from.y, @to.y)
}

// A rod whose bounding box holds all of these, so that one `might_reach` can rule them all out.
pub fn bounds(rods: [Rod]) -> Rod {
  var whole = rods[0]
  for rod in rods {
    whole.from = whole.from.min(rod.from).min(rod.to)
    whole.to = whole.to.max(rod.from).max(rod.to)
    whole.radius = max(whole.radius, rod.radius)
  }

  whole
}
