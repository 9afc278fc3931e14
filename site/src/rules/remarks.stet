// What the page says about a figure that has just come to rest.
import ./conditions { Condition }
import ./displays { Role }
import ./measures { Placed }
import ./names
import ./poses { Pose, judge }
import ./review

pub fn and_list(items: [Text]) -> Text {
  if items.size < 2 { return items.join("") }
  "{items[..items.size - 1].join(", ")} and {items[items.size - 1]}"
}

// Of the poses that the figure misses by one condition, the one that it comes closest to. A pose
// that was asked for gets a head start, since it's likely to be what the player was trying.
fn nearest_miss(placed: Placed, roles: [Role]) -> (Pose, Condition)? {
  var misses = List<(Pose, Condition)>()
  for pose in Pose.all {
    if judge(pose.conditions(), placed) is :near_miss(missing) { misses.push((pose, missing)) }
  }

  misses.min_by(((pose, missing)) => {
    missing.distance(placed) - (if roles.any(role => role.pose == pose) { 10 } else { 0 })
  })
}

// A few words for its pose, such as "waving and sitting" or "almost kneeling".
pub fn label(placed: Placed, roles: [Role]) -> Text {
  found = poses.recognize(placed)
  if not found.is_empty() { return and_list(found.map(pose => "{pose.label}")) }
  if nearest_miss(placed, roles) is some((pose, _)) { "almost {pose.label}" } else { "in a heap" }
}

pub fn about(number: Int, window: [Placed], roles: [Role]) -> Text {
  placed = window[number]
  opening = "{names.of(number)} is {label(placed, roles)}"
  for i, standing in review.standings(roles, window) {
    if standing.player() == number { return "{opening}, and plays the {roles[i].title}." }
    if standing is :near_miss(who, missing) and who == number {
      return "{opening}. Missing for the {roles[i].title}: {missing.shortfall(placed)}."
    }
  }

  if poses.recognize(placed).is_empty() and nearest_miss(placed, roles) is some((_, missing)) {
    return "{opening}. Missing: {missing.shortfall(placed)}."
  }

  if roles.is_empty() { "{opening}." } else { "{opening}, and has no role." }
}

// How a pose is usually reached. A mannequin faces left until it's turned around.
pub table tip(pose: Pose) -> Str {
  :headstand  => "Hold a foot, and aim just beyond a chair."
  :lap        => "Hold the head, and drop it on someone."
  :waving     => "Hold a hand. A short, gentle throw is best."
  :leaning    => "Hold the head, and land a step short of someone."
  :kicking    => "Turn it around, and hold a foot."
  :kneeling   => "Turn it around, hold the head, and land a step short of a plinth or a table."
  :bowing     => "Turn it around, hold the head, and aim for the seat of a chair."
  :sitting    => "Hold the head, and aim for the seat."
  :lounging   => "Turn it around, and hold the hips."
  :draped     => "Turn it around, hold the head, and aim for the far end."
  :fainted    => "Hold the hips, and aim at bare floor."
  :picnicking => "Hold the head, and land with its back to something."
  :crawling   => "Turn it around, hold the head, and aim at bare floor."
  :face_down  => "Turn it around, hold the head, and give it room to slide."
}
