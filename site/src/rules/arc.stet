// The path of a throw. A mannequin's center of mass follows it until something is in the way.
import ../physics/dynamics { gravity }
import ./geometry { Point, point }
import ./room { floor_y, glass_left, glass_right }

pub data Arc { start: Point, velocity: Point, seconds_to_target: F64 }

// The nearest place to `target` that the dresser is willing to aim at.
pub fn within_window(target: Point) -> Point {
  point(
    target.x.clamp(glass_left + 60.0, glass_right - 20.0),
    target.y.clamp(120.0, floor_y - 10.0),
  )
}

// A lob that comes down through `target`. A longer throw goes higher.
pub fn Arc.new(start: Point, target: Point) -> Arc {
  peak = min(start.y, target.y) - 10.0 - 0.2 * (target.x - start.x).abs()
  rising = seconds_to_fall(start.y - peak)
  seconds = rising + seconds_to_fall(target.y - peak)
  velocity = point((target.x - start.x) / seconds, -gravity * rising)
  Arc { start, velocity, seconds_to_target: seconds }
}

fn seconds_to_fall(height: F64) -> F64 { (2.0 * height / gravity).sqrt() }

pub fn Arc.at(self, seconds: F64) -> Point {
  @start + @velocity * seconds + point(0.0, gravity * seconds * seconds / 2.0)
}
