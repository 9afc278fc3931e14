// The poses that the page knows. A figure is in a pose when it meets all of that pose's conditions.
import ./body { Side }
import ./conditions { Condition, Surface }
import ./measures { Placed }
import ./room { Furniture }

part meanings

// A figure can be in several poses at once. The more striking ones come first.
pub table Pose | label: Str {
  headstand    | "upside down"
  lap          | "sitting on a friend"
  waving       | "waving"
  leaning      | "leaning on a friend"
  kicking      | "high-kicking"
  kneeling     | "kneeling"
  bowing       | "bowing"
  sitting      | "sitting"
  lounging     | "lounging"
  draped       | "draped"
  fainted      | "fainting"
  picnicking   | "sitting on the floor"
  crawling     | "crawling"
  face_down    | "face down"
}

const upright = Condition("back upright", :at_most(:lean, 50))
const right_way_up = Condition("not upside down", :at_most(:lean, 124))
const hips_bent = Condition("hips bent", :at_least(:hip_bend, 40))
const hips_lifted = Condition("hips lifted", :at_least(:hip_height, 20))
const chest_down = Condition("chest to the floor", :at_least(:chest_to_ceiling, 140))
const foot_down = Condition("a foot on the floor", :rests_on(:feet, :floor))
const on_floor = Condition("body on the floor", :rests_on(:trunk, :floor))

// What this figure is judged by. Either arm may wave, and either leg kick or kneel, so these are
// about the side that comes closer. A pose that needs furniture takes any piece, unless `on` names
// one.
pub fn Pose.conditions(self, placed: Placed, on: Furniture? = none) -> List<Condition> {
  @conditions_of(@better_side(placed, on), on)
}

// The conditions in words, which are the same for both sides.
pub fn Pose.needs(self, on: Furniture? = none) -> List<Text> {
  @conditions_of(:near, on).map(it => it.wish)
}

fn Pose.better_side(self, placed: Placed, on: Furniture?) -> Side {
  claim every side: Side {
    @unmet(placed, result, on).size <= @unmet(placed, side, on).size
  }

  (near, far) = (@unmet(placed, :near, on), @unmet(placed, :far, on))
  is_closer = near.sum(it => it.distance(placed)) <= far.sum(it => it.distance(placed))
  if near.size < far.size or (near.size == far.size and is_closer) { :near } else { :far }
}

fn Pose.unmet(self, placed: Placed, side: Side, on: Furniture?) -> List<Condition> {
  @conditions_of(side, on).filter(it => not it.is_met(placed))
}

fn Pose.conditions_of(self, side: Side, on: Furniture?) -> List<Condition> {
  knee_down = Condition("a knee down", :grounded(:knee(side), 12))
  knee_bent = Condition("that knee bent", :at_least(:knee_bend(side), 45))
  (support, place) = match on {
    some(kind) => (Surface.prop(kind), kind.place)
    none => (Surface.furniture, "on furniture")
  }

  match self {
    :headstand => [
      Condition("head downward", :at_least(:lean, 125)),
      Condition("a foot in the air", :at_least(:foot_height(side), 20)),
    ]
    :lap => [Condition("seat on an earlier figure", :rests_on(:seat, :friend)), upright, hips_bent]
    :waving => [
      Condition("an arm lifted", :at_least(:arm_lift(side), 60)),
      Condition("its hand held high", :at_least(:hand_height(side), 12)),
      right_way_up,
    ]
    :leaning => [
      Condition("head, chest or arm on an earlier figure", :touches(:upper_body, :friend)),
      Condition("back at a slant", :between(:lean, 10, 59)),
      foot_down,
    ]
    :kicking => [
      Condition("a foot kicked high", :at_least(:foot_height(side), 45)),
      Condition("its leg nearly straight", :at_most(:knee_bend(side), 50)),
      right_way_up,
    ]
    :kneeling => [knee_down, knee_bent, hips_lifted, upright]
    :bowing => [foot_down, Condition("hips held high", :at_least(:hip_height, 55)), chest_down]
    :sitting => [Condition("seat {place}", :rests_on(:seat, support)), upright, hips_bent]
    :lounging => [
      Condition("body {place}", :rests_on(:trunk, support)),
      Condition("lying back", :at_most(:chest_to_ceiling, 45)),
    ]
    :draped => [Condition("body {place}", :rests_on(:trunk, support)), chest_down]
    :fainted => [on_floor, Condition("flat on the back", :at_most(:chest_to_ceiling, 30))]
    :picnicking => [Condition("hips on the floor", :grounded(:hips, 19)), upright, hips_bent]
    :crawling => [knee_down, knee_bent, hips_lifted, chest_down]
    :face_down => [on_floor, chest_down]
  }
}

pub type Verdict = met | near_miss(Condition) | far_off

// `missing` was asked for, and is the one thing that's wrong.
pub spec fn lacks_only(placed: Placed, missing: Condition, wanted: [Condition]) -> Bool {
  wanted.has(missing) and every it in wanted { it.is_met(placed) == (it != missing) }
}

pub spec fn lacks_one(placed: Placed, wanted: [Condition]) -> Bool {
  wanted.count(it => not it.is_met(placed)) == 1
}

pub fn judge(wanted: [Condition], placed: Placed) -> Verdict {
  claim (result is :met) == every condition in wanted { condition.is_met(placed) }
  claim (result is :near_miss(_)) == lacks_one(placed, wanted)

  // A player is never told to mend something that's right, or that wasn't asked for.
  claim if result is :near_miss(missing) { lacks_only(placed, missing, wanted) }

  match wanted.filter(it => not it.is_met(placed)) {
    [] => :met
    [only] => :near_miss(only)
    else => :far_off
  }
}

pub fn recognize(placed: Placed) -> List<Pose> {
  claim every pose: Pose {
    result.has(pose) == every condition in pose.conditions(placed) { condition.is_met(placed) }
  }

  Pose.all.filter(pose => judge(pose.conditions(placed), placed) is :met)
}
