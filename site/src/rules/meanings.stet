// What each pose's name means, in terms of a figure's own parts. It's written apart from the tables
// in poses.stet and conditions.stet, and proved to agree with them, so that a slip there is
// refused. Don't merge the two.
part of poses

import ./body { Part, Side }
import ./displays { Role }
import ./measures { Placed, Touch }
import ./room { Furniture, Owner, Prop }

spec fn is_seat(part: Part) -> Bool { part is :hips | :near_thigh | :far_thigh }
spec fn is_trunk(part: Part) -> Bool { part is :hips | :chest }
spec fn is_foot(part: Part) -> Bool { part is :near_foot | :far_foot }

spec fn is_above_waist(part: Part) -> Bool {
  not (is_seat(part) or is_foot(part) or part is :near_shin | :far_shin)
}

// The bath reaches 77 cm to the left of its place, and 83 to the right.
spec fn is_within_bath(placed: Placed, bath: Prop) -> Bool {
  F64(bath.x) - 77.0 <= placed.figure.position.x <= F64(bath.x) + 83.0
}

// It's the piece that's wanted, if one is. The bath counts only if the hip joint is within its
// width.
spec fn is_piece(placed: Placed, owner: Owner, wanted: Furniture?) -> Bool {
  owner is :prop(piece)
    and (wanted is none or wanted == some(piece.kind))
    and (if piece.kind == :bath { is_within_bath(placed, piece) })
}

spec fn is_on_floor(placed: Placed, part: Part) -> Bool {
  any it in placed.touches { it.part == part and it.is_beneath and it.owner is :floor }
}

spec fn has_foot_down(placed: Placed) -> Bool {
  is_on_floor(placed, :near_foot) or is_on_floor(placed, :far_foot)
}

spec fn lies_on_floor(placed: Placed) -> Bool {
  is_on_floor(placed, :hips) or is_on_floor(placed, :chest)
}

spec fn has_hips_down(placed: Placed) -> Bool {
  placed.measure(:hip_height) < 20 and is_on_floor(placed, :hips)
}

spec fn has_knee_down(placed: Placed, side: Side) -> Bool {
  placed.measure(:knee_height(side)) <= 12
    and is_on_floor(placed, if side == :near { :near_thigh } else { :far_thigh })
}

spec fn lies_on_piece(placed: Placed, on: Furniture?) -> Bool {
  any it in placed.touches {
    is_trunk(it.part) and it.is_beneath and is_piece(placed, it.owner, on)
  }
}

// The hips or a thigh rest on it, at a point no more than 25 cm below the hip joint.
spec fn is_sat_on(touch: Touch) -> Bool {
  is_seat(touch.part) and touch.is_beneath and touch.is_at_seat_level
}

spec fn sits_on_piece(placed: Placed, on: Furniture?) -> Bool {
  any it in placed.touches { is_sat_on(it) and is_piece(placed, it.owner, on) }
}

spec fn sits_on_friend(placed: Placed) -> Bool {
  any it in placed.touches { is_sat_on(it) and it.owner is :figure(_, _) }
}

pub spec fn is_touching_friend(placed: Placed) -> Bool {
  any it in placed.touches { it.owner is :figure(_, _) }
}

spec fn is_against_friend(placed: Placed) -> Bool {
  any it in placed.touches { is_above_waist(it.part) and it.owner is :figure(_, _) }
}

// Whether each thing that the pose takes is so on this side, in the order that the handbook lists
// them.
spec fn checklist(placed: Placed, pose: Pose, side: Side, on: Furniture?) -> [Bool] {
  (lean, chest) = (placed.measure(:lean), placed.measure(:chest_to_ceiling))
  (hip_height, foot_height) = (placed.measure(:hip_height), placed.measure(:foot_height(side)))
  are_hips_bent = placed.measure(:hip_bend) >= 40
  is_knee_bent = placed.measure(:knee_bend(side)) >= 45

  match pose {
    :headstand => [lean >= 125, foot_height >= 20]
    :lap => [sits_on_friend(placed), lean <= 50, are_hips_bent]
    :waving => [
      placed.measure(:arm_lift(side)) >= 60,
      placed.measure(:hand_height(side)) >= 12,
      lean < 125,
    ]
    :leaning => [is_against_friend(placed), 10 <= lean <= 59, has_foot_down(placed)]
    :kicking => [foot_height >= 45, placed.measure(:knee_bend(side)) <= 50, lean < 125]
    :kneeling => [has_knee_down(placed, side), is_knee_bent, hip_height >= 20, lean <= 50]
    :bowing => [has_foot_down(placed), hip_height >= 55, chest >= 140]
    :sitting => [sits_on_piece(placed, on), lean <= 50, are_hips_bent]
    :lounging => [lies_on_piece(placed, on), chest <= 45]
    :draped => [lies_on_piece(placed, on), chest >= 140]
    :fainted => [lies_on_floor(placed), chest <= 30]
    :picnicking => [has_hips_down(placed), lean <= 50, are_hips_bent]
    :crawling => [has_knee_down(placed, side), is_knee_bent, hip_height >= 20, chest >= 140]
    :face_down => [lies_on_floor(placed), chest >= 140]
  }
}

spec fn strikes(placed: Placed, pose: Pose, on: Furniture?) -> Bool {
  any side: Side {
    every is_so in checklist(placed, pose, side, on) { is_so }
  }
}

// No condition is dropped, added or changed, so a near miss means what it should too.
pub proof fn conditions_are_as_listed(placed: Placed, pose: Pose, side: Side, on: Furniture?) {
  claim pose.conditions_of(side, on).size == checklist(placed, pose, side, on).size
  claim every i, condition in pose.conditions_of(side, on) {
    condition.is_met(placed) == checklist(placed, pose, side, on)[i]
  }

  prove every i, condition in pose.conditions_of(side, on) {
    condition.is_met(placed) == checklist(placed, pose, side, on)[i]
  } by {
    contact_is_as_listed(condition, placed, side, on)
    cases pose
  }
}

proof fn contact_is_as_listed(condition: Condition, placed: Placed, side: Side, on: Furniture?) {
  spec is_met = condition.is_met(placed)
  spec piece = if on is some(kind) { Surface.prop(kind) } else { Surface.furniture }
  claim if condition.test == :rests_on(:seat, piece) { is_met == sits_on_piece(placed, on) }
  claim if condition.test == :rests_on(:trunk, piece) { is_met == lies_on_piece(placed, on) }
  claim if condition.test == :rests_on(:seat, :friend) { is_met == sits_on_friend(placed) }
  claim if condition.test == :touches(:upper_body, :friend) { is_met == is_against_friend(placed) }
  claim if condition.test == :rests_on(:feet, :floor) { is_met == has_foot_down(placed) }
  claim if condition.test == :rests_on(:trunk, :floor) { is_met == lies_on_floor(placed) }
  claim if condition.test == :grounded(:knee(side), 12) { is_met == has_knee_down(placed, side) }
  claim if condition.test == :grounded(:hips, 19) { is_met == has_hips_down(placed) }
}

proof fn either_side_counts(placed: Placed, pose: Pose, on: Furniture?) {
  claim strikes(placed, pose, on)
    == every it in pose.conditions(placed, on: on) { it.is_met(placed) }

  prove every side: Side {
    pose.unmet(placed, side, on).is_empty()
      == every is_so in checklist(placed, pose, side, on) { is_so }
  } by {
    conditions_are_as_listed(placed, pose, side, on)
  }
}

pub proof fn names_are_earned(placed: Placed, pose: Pose) {
  claim recognize(placed).has(pose) == strikes(placed, pose, none)

  either_side_counts(placed, pose, none)
}

// A role that names a piece of furniture takes that piece, and no other.
pub proof fn roles_are_earned(placed: Placed, role: Role) {
  claim (judge(role.conditions(placed), placed) is :met) == strikes(placed, role.pose, role.on)

  either_side_counts(placed, role.pose, role.on)
}

// Whatever its angles, nobody sits on thin air, or leans on a friend who isn't there.
pub proof fn needs_real_contact(placed: Placed) {
  claim if recognize(placed).has(:sitting) {
    any touch in placed.touches { touch.is_beneath and touch.owner is :prop(_) }
  }

  claim if recognize(placed).has(:leaning) {
    any touch in placed.touches { touch.owner is :figure(_, _) }
  }

  names_are_earned(placed, :sitting)
}

// Nor does a figure with nothing under it lie, kneel, crawl or bow.
pub proof fn nobody_rests_on_air(placed: Placed, pose: Pose) {
  claim if recognize(placed).has(pose) and pose is not :headstand | :waving | :kicking {
    any it in placed.touches { it.is_beneath and it.owner is not :wall }
  }

  names_are_earned(placed, pose)
}

// A figure that only lacks a friend to sit on is sitting, or only lacks the furniture.
pub proof fn sitting_is_no_further_than_a_lap(placed: Placed) {
  claim if lacks_one(placed, Pose.lap.conditions(placed)) and not is_touching_friend(placed) {
    recognize(placed).has(:sitting) or lacks_one(placed, Pose.sitting.conditions(placed))
  }

  (lap, sitting) = (Pose.lap.conditions(placed), Pose.sitting.conditions(placed))
  prove lap == [lap[0], upright, hips_bent] and lap[0].test == :rests_on(:seat, :friend)
  prove sitting == [sitting[0], upright, hips_bent]
  if lacks_one(placed, lap) and not is_touching_friend(placed) {
    prove not lap[0].is_met(placed)
    prove upright.is_met(placed) and hips_bent.is_met(placed)
    prove sitting[0].is_met(placed) or lacks_one(placed, sitting)
  }
}

// No figure is given two names that can't both be true.
pub proof fn names_never_clash(placed: Placed, one: Pose, other: Pose) {
  claim if recognize(placed).has(one) and recognize(placed).has(other) {
    not (one is :headstand
        and other is :sitting | :lap | :picnicking | :kneeling | :leaning | :waving | :kicking)
      and not (one is :fainted | :lounging and other is :face_down | :draped | :crawling | :bowing)
      and not (one is :fainted and other is :leaning)
      and not (one is :picnicking and other is :kneeling | :crawling | :bowing)
  }

  names_are_earned(placed, one)
  measures.flat_is_far_from_upright(placed)
}
