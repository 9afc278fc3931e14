// How a mannequin is built, and how far each of its joints bends.
// Lengths are in centimeters, masses in kilograms and angles in degrees.
import bytes { Bytes }
import json { Json }

// A bone turns about a pivot that's `mount` along its parent. It's solid from `start` to `end`,
// measured from that pivot.
pub table Bone | mount: F64 | start: F64 | end: F64 | radius: F64 | mass: F64 | joint: Joint {
  hips         | 0.0        | 1.0        | 8.0      | 11.0        | 11.0      | :fixed
  chest        | 16.0       | 10.0       | 29.0     | 12.0        | 15.0      | :waist
  head         | 40.0       | 15.0       | 21.0     | 11.0        | 4.0       | :neck
  upper_arm    | 31.0       | 0.0        | 29.0     | 5.0         | 2.0       | :shoulder
  forearm      | 29.0       | 0.0        | 25.0     | 4.5         | 1.3       | :elbow
  hand         | 25.0       | 0.0        | 13.0     | 4.0         | 0.5       | :wrist
  thigh        | 0.0        | 0.0        | 43.0     | 7.5         | 7.0       | :hip
  shin         | 43.0       | 0.0        | 42.0     | 5.0         | 3.5       | :knee
  foot         | 42.0       | -2.0       | 17.0     | 4.5         | 1.0       | :ankle
}

// A joint's bend is 0 when the mannequin stands to attention, and its bone then points `rest`
// degrees clockwise from its parent. `sense` is 1 if bending turns it further clockwise. Both are
// for a mannequin that faces right.
pub table Joint | low: F64 | high: F64 | rest: F64 | sense: F64 {
  fixed         | 0.0      | 0.0       | 0.0       | 1.0
  waist         | -25.0    | 50.0      | 0.0       | 1.0
  neck          | -40.0    | 45.0      | 0.0       | 1.0
  shoulder      | -60.0    | 185.0     | 180.0     | -1.0
  elbow         | 0.0      | 145.0     | 0.0       | -1.0
  wrist         | -60.0    | 60.0      | 0.0       | -1.0
  hip           | -25.0    | 125.0     | 180.0     | -1.0
  knee          | 0.0      | 145.0     | 0.0       | 1.0
  ankle         | -25.0    | 65.0      | -90.0     | 1.0
}

// A mannequin is seen from the side, so it has a near and a far one of each limb. Each part comes
// after its parent.
pub table Part   | bone: Bone | parent: Part? {
  hips           | :hips      | none
  chest          | :chest     | :hips
  head           | :head      | :chest
  near_upper_arm | :upper_arm | :chest
  near_forearm   | :forearm   | :near_upper_arm
  near_hand      | :hand      | :near_forearm
  far_upper_arm  | :upper_arm | :chest
  far_forearm    | :forearm   | :far_upper_arm
  far_hand       | :hand      | :far_forearm
  near_thigh     | :thigh     | :hips
  near_shin      | :shin      | :near_thigh
  near_foot      | :foot      | :near_shin
  far_thigh      | :thigh     | :hips
  far_shin       | :shin      | :far_thigh
  far_foot       | :foot      | :far_shin
}

pub const part_count = 15

pub table Side | upper_arm: Part | hand: Part | thigh: Part | shin: Part | foot: Part {
  near         | :near_upper_arm | :near_hand | :near_thigh | :near_shin | :near_foot
  far          | :far_upper_arm  | :far_hand  | :far_thigh  | :far_shin  | :far_foot
}

// The joint that holds this part to its parent.
pub fn Part.joint(self) -> Joint { @bone.joint }

// Visits this part, and each part from here to the hips.
pub fn Part.for_each_link(self, visit: fn(Part)) {
  var next: Part? = self
  while next is some(link) {
    visit(link)
    next = link.parent
  }
}

// The bend of each part's joint. This is all that the page knows of a mannequin's shape, so the
// claim holds for whatever is simulated, drawn or judged.
pub type Posture { bends: [F64; part_count] }
  claim every part in Part.all { part.joint().low <= @bends[Int(part)] <= part.joint().high }

// The bends are saved in the order of Part's table. The reader tests the claim, which it couldn't
// if that went over the type and not over `Part.all`.
pub Posture is Json, Bytes

pub fn Posture.new() -> Posture { Posture { bends: [0.0; part_count] } }

pub fn Posture.of(bends: [(Part, F64)]) -> Posture {
  var posture = Posture()
  for (part, degrees) in bends { posture.bend_to(part, degrees) }
  posture
}

pub fn Posture.bend(self, part: Part) -> F64 {
  claim part.joint().low <= result <= part.joint().high

  // No knee or elbow ever bends backward, or folds flat.
  claim if part.bone is :shin | :forearm { 0.0 <= result < 180.0 }

  prove Part.all[Int(part)] == part
  @bends[Int(part)]
}

// Bends one joint as near to `degrees` as it will go.
pub fn Posture.bend_to(edit self, part: Part, degrees: F64) {
  claim if part.joint().low <= degrees <= part.joint().high { @bend(part) == degrees }
  claim every other: Part { other == part or @bend(other) == old @bend(other) }

  joint = part.joint()
  @bends[Int(part)] = degrees.max_ignoring_nan(joint.low).min_ignoring_nan(joint.high)
}
