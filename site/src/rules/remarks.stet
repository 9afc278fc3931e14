// What the page says about a figure that has just come to rest, or been picked.
import ./conditions { Condition }
import ./displays { Role }
import ./measures { Placed }
import ./poses { Pose, is_touching_friend, judge, lacks_one, lacks_only }
import ./review

pub fn and_list(items: [Text]) -> Text {
  if items.size < 2 { return items.join("") }
  "{items[..items.size - 1].join(", ")} and {items[items.size - 1]}"
}

// A pose that was asked for counts as this many degrees or centimeters nearer, since it's likely to
// be what the player was trying.
const head_start = 10.0

// What the player would be told of a near miss, and how it ranks against the others.
data Miss { pose: Pose, missing: Condition, distance: F64 }

// Gives none unless the figure misses this pose by one condition.
fn miss_of(pose: Pose, placed: Placed, roles: [Role]) -> Miss? {
  :near_miss(missing) = judge(pose.conditions(placed), placed) else return none
  is_asked_for = roles.any(role => role.pose == pose)
  distance = missing.distance(placed) - (if is_asked_for { head_start } else { 0.0 })

  // The two ways of sitting differ only in the seat, and a friend is no help if it touches none.
  if pose == :lap
      and placed.touches.all(touch => touch.owner is not :figure(_, _))
      and judge(Pose.sitting.conditions(placed), placed) is :near_miss(seat) {
    return Miss { pose: :sitting, missing: seat, distance }
  }

  proof poses.sitting_is_no_further_than_a_lap(placed)
  Miss { pose, missing, distance }
}

// Of the poses that the figure misses by one condition, the one that it comes closest to.
fn nearest_miss(placed: Placed, roles: [Role]) -> (Pose, Condition)? {
  claim match result {
    some((pose, missing)) => lacks_only(placed, missing, pose.conditions(placed))
    none => every pose: Pose { not lacks_one(placed, pose.conditions(placed)) }
  }

  claim if result is some((:lap, _)) and poses.recognize(placed).is_empty() {
    is_touching_friend(placed)
  }

  misses = Pose.all.filter_map(pose => miss_of(pose, placed, roles))
  nearest = try misses.min_by(miss => miss.distance)
  (nearest.pose, nearest.missing)
}

type Remark =
  | plays(role: Role)
  | misses_role(role: Role, missing: Condition)
  | misses_pose(pose: Pose, missing: Condition)
  | nothing

// What there is to say of a figure, besides the poses that it's in.
fn choose(number: Int, window: [Placed], roles: [Role]) -> Remark {
  require 0 <= number < window.size
  spec subject = window[number]
  spec players = review.cast(roles, window)

  // It's true of this figure.
  claim match result {
    :plays(role) => any i, it in roles { it == role and players[i] == some(number) }
    :misses_role(role, missing) => lacks_only(subject, missing, role.conditions(subject))
      and any i, it in roles { it == role and players[i] is none }
    :misses_pose(pose, missing) => lacks_only(subject, missing, pose.conditions(subject))
    :nothing => true
  }

  claim (result is :plays(_)) == players.has(some(number))

  // A figure is always told if it's one condition short of an empty role.
  claim every i, role in roles {
    if players[i] is none and lacks_one(subject, role.conditions(subject)) {
      result is :plays(_) | :misses_role(_, _)
    }
  }

  // A figure that's in no pose is never left without a word, if it's one condition short of any.
  claim every pose: Pose {
    if poses.recognize(subject).is_empty() and lacks_one(subject, pose.conditions(subject)) {
      result is not :nothing
    }
  }

  // One that touches nobody isn't almost sitting on a friend, unless an empty role asks for that.
  claim if result is :misses_pose(:lap, _) { is_touching_friend(subject) }

  (placed, cast) = (window[number], review.cast(roles, window))
  if cast.find(some(number)) is some(i) { return :plays(roles[i]) }
  for i, role in roles {
    if cast[i] is none and judge(role.conditions(placed), placed) is :near_miss(missing) {
      return :misses_role(role, missing)
    }
  }

  if poses.recognize(placed).is_empty() and nearest_miss(placed, roles) is some((pose, missing)) {
    return :misses_pose(pose, missing)
  }

  :nothing
}

// A few words for its pose, such as "waving and sitting" or "almost kneeling".
pub fn label(number: Int, window: [Placed], roles: [Role]) -> Text {
  found = poses.recognize(window[number])
  if not found.is_empty() { return and_list(found.map(pose => "{pose.label}")) }
  match choose(number, window, roles) {
    :misses_role(role, _) => "almost {role.pose.label}"
    :misses_pose(pose, _) => "almost {pose.label}"
    else => "in a heap"
  }
}

pub fn about(number: Int, window: [Placed], roles: [Role]) -> Text {
  placed = window[number]
  opening = "{placed.name.label} is {label(number, window, roles)}"
  match choose(number, window, roles) {
    :plays(role) => "{opening}, and plays the {role.title}."
    :misses_role(role, missing) =>
      "{opening}. Missing for the {role.title}: {missing.shortfall(placed)}."
    :misses_pose(_, missing) => "{opening}. Missing: {missing.shortfall(placed)}."
    :nothing => if roles.is_empty() { "{opening}." } else { "{opening}, and has no role." }
  }
}

// How a pose is usually reached. A mannequin faces left until it's turned around.
pub table tip(pose: Pose) -> Str {
  :headstand  => "Hold a foot, and aim just beyond a chair."
  :lap        => "Hold the head, and drop it on someone."
  :waving     => "Hold a hand. A short, gentle throw is best."
  :leaning    => "Hold the head, and land a step short of someone."
  :kicking    => "Turn it around, and hold a foot."
  :kneeling   => "Turn it around, hold the head, and land a step short of a plinth or a table."
  :bowing     => "Turn it around, hold the head, and aim for the seat of a chair."
  :sitting    => "Hold the head, and aim for the seat."
  :lounging   => "Turn it around, and hold the hips."
  :draped     => "Turn it around, hold the head, and aim for the far end."
  :fainted    => "Hold the hips, and aim at bare floor."
  :picnicking => "Hold the head, and land with its back to something."
  :crawling   => "Turn it around, hold the head, and aim at bare floor."
  :face_down  => "Turn it around, hold the head, and give it room to slide."
}
