// The manager's sketch of each pose. A test checks that each one really is in its pose.
import ./body { Part, Posture }
import ./figure { Figure }
import ./geometry { point }
import ./poses { Pose }
import ./room { Prop, floor_y }

// Sketches are drawn around this line.
pub const middle = 500

pub data Sketch { figure: Figure, props: List<Prop> = [], friends: List<Figure> = [] }

// The hips are `x` from the middle and `height` off the floor. Arms are given as the near shoulder
// and elbow and then the far ones, and legs likewise as hips and knees.
fn drawn(x: F64, height: F64, tilt: F64, arms: [F64; 4], legs: [F64; 4]) -> Figure {
  var posture = Posture()
  for i, part in [Part.near_upper_arm, :near_forearm, :far_upper_arm, :far_forearm] {
    posture.bend_to(part, arms[i])
  }

  for i, part in [Part.near_thigh, :near_shin, :far_thigh, :far_shin] {
    posture.bend_to(part, legs[i])
  }

  Figure { position: point(F64(middle) + x, floor_y - height), tilt, posture }
}

table model(pose: Pose) -> Figure {
  :headstand  => drawn(0, 88, 180, [100, 85, 110, 80], [40, 30, -20, 30])
  :lap        => drawn(-18, 77, 0, [20, 60, 50, 60], [85, 70, 75, 30])
  :waving     => drawn(10, 89, 0, [105, 60, -15, 30], [8, 0, -12, 0])
  :leaning    => drawn(-35, 78, 28, [15, 110, 25, 100], [0, 0, 25, 45])
  :kicking    => drawn(20, 89, 18, [-50, 20, 60, 10], [115, 5, -18, 0])
  :kneeling   => drawn(10, 50, 0, [60, 40, 20, 120], [0, 90, 90, 90])
  :bowing     => drawn(30, 88, -80, [50, 100, -30, 20], [88, 0, 75, 5])
  :sitting    => drawn(14, 58, 5, [15, 60, 25, 70], [75, 70, 80, 45])
  :lounging   => drawn(20, 53, 52, [170, 130, 20, 30], [65, 70, 36, 0])
  :draped     => drawn(26, 100, -95, [130, 10, 100, 15], [55, 10, 70, 30])
  :fainted    => drawn(0, 11, 90, [150, 60, 0, 10], [35, 75, 0, 0])
  :picnicking => drawn(25, 11, 15, [-45, 0, 40, 40], [115, 90, 73, 0])
  :crawling   => drawn(10, 50, -82, [85, 10, 105, 0], [80, 88, 100, 108])
  :face_down  => drawn(0, 11, -90, [175, 0, 0, 0], [0, 70, 0, 10])
}

pub fn of(pose: Pose) -> Sketch {
  figure = model(pose)
  match pose {
    :sitting => Sketch { figure, props: [Prop { kind: :chair, x: middle }] }
    :lap => Sketch { figure, props: [Prop { kind: :chair, x: middle }], friends: [model(:sitting)] }
    :leaning => Sketch { figure, friends: [drawn(20, 89, 0, [-10, 10, 0, 10], [5, 0, -12, 0])] }
    :lounging => Sketch { figure, props: [Prop { kind: :chaise, x: middle }] }
    :draped => Sketch { figure, props: [Prop { kind: :plinth, x: middle }] }
    else => Sketch { figure }
  }
}
