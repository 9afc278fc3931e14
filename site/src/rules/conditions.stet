// The tests that poses are made of. Each looks at an angle, a height or a kind of contact.
import ./body { Bone }
import ./measures { Measure, Placed, Spot, Touch }
import ./room { Furniture, Owner }

pub type Region = seat | trunk | upper_body | feet

table covers(region: Region, bone: Bone) -> Bool {
  :seat       | :hips or :thigh => true
  :trunk      | :hips or :chest => true
  :upper_body | :head or :chest or :upper_arm or :forearm or :hand => true
  :feet       | :foot           => true
  _           | _               => false
}

pub type Surface = floor | friend | furniture | prop(Furniture)

fn Surface.includes(self, owner: Owner) -> Bool {
  match self {
    :floor => owner is :floor
    :friend => owner is :figure(_, _)
    :furniture => owner is :prop(_)
    :prop(kind) => owner is :prop(piece) and piece.kind == kind
  }
}

pub type Test =
  | at_least(Measure, Int)
  | at_most(Measure, Int)
  | between(Measure, Int, Int)
  | touches(Region, Surface)
  | rests_on(Region, Surface)
  // The spot is at most this high, and its part rests on the floor. A low one may be propped up.
  | grounded(Spot, Int)

// `wish` says in the manager's words what `test` looks for.
pub data Condition { wish: Text, test: Test }

pub fn Condition.new(wish: Str, test: Test) -> Condition { Condition { wish, test } }

pub fn Condition.is_met(self, placed: Placed) -> Bool {
  spec has_contact = any touch in placed.touches { @test.accepts(touch, placed) }
  claim if @test is :touches(_, _) | :rests_on(_, _) { result == has_contact }
  claim if @test is :grounded(spot, high) {
    result == (has_contact and placed.measure(spot.height()) <= high)
  }

  match @test {
    :at_least(measure, low) => placed.measure(measure) >= low
    :at_most(measure, high) => placed.measure(measure) <= high
    :between(measure, low, high) => low <= placed.measure(measure) <= high
    :touches(_, _) | :rests_on(_, _) => @contact(placed) is not none
    :grounded(spot, high) => placed.measure(spot.height()) <= high and @contact(placed) is not none
  }
}

// The touch that meets this condition, if it's about one.
pub fn Condition.contact(self, placed: Placed) -> Touch? {
  claim match result {
    some(touch) => placed.touches.has(touch) and @test.accepts(touch, placed)
    none => every touch in placed.touches { not @test.accepts(touch, placed) }
  }

  placed.touches.first_where(touch => @test.accepts(touch, placed))
}

fn Test.accepts(self, touch: Touch, placed: Placed) -> Bool {
  match self {
    :touches(region, surface) => joins(touch, region, surface)
    :rests_on(region, surface) => bears(touch, region)
      and joins(touch, region, surface)
      and not is_beside_bath(placed, touch.owner)
    :grounded(spot, _) => touch.is_beneath and touch.owner is :floor and touch.part == spot.part()
    else => false
  }
}

// A knee is the end of a thigh, so only its height tells kneeling on something from sitting on it.
fn bears(touch: Touch, region: Region) -> Bool {
  touch.is_beneath and (region is not :seat or touch.is_at_seat_level)
}

// A figure can rest on the bath's rim from outside, and isn't in the bath then.
fn is_beside_bath(placed: Placed, owner: Owner) -> Bool {
  owner is :prop(piece) and piece.kind == :bath and not piece.spans(placed.figure.position.x)
}

fn joins(touch: Touch, region: Region, surface: Surface) -> Bool {
  covers(region, touch.part.bone) and surface.includes(touch.owner)
}

// Roughly how badly an unmet condition is missed. A missing contact counts as 25° or 25 cm.
pub fn Condition.distance(self, placed: Placed) -> F64 {
  match @test {
    :at_least(measure, low) => -excess(placed, measure, low)
    :at_most(measure, high) => excess(placed, measure, high)
    :between(measure, low, high) =>
      max(-excess(placed, measure, low), excess(placed, measure, high))
    :touches(_, _) | :rests_on(_, _) => 25.0
    :grounded(spot, high) => max(excess(placed, spot.height(), high), 1.0)
  }
}

fn excess(placed: Placed, measure: Measure, limit: Int) -> F64 {
  F64(placed.measure(measure)) - F64(limit)
}

// The wish, with what was measured and what would have done.
pub fn Condition.shortfall(self, placed: Placed) -> Text {
  (measure, needed) = match @test {
    :at_least(it, low) if it is :hand_height(_) | :foot_height(_) => (it, "{low} cm above")
    :at_least(it, low) => (it, "{low}{it.unit()} or more")
    :at_most(it, high) => (it, "{high}{it.unit()} or less")
    :between(it, low, high) => (it, "{low} to {high}{it.unit()}")
    :grounded(spot, _) => (spot.height(), "to touch it")
    :touches(_, _) | :rests_on(_, _) => return @wish
  }

  "{@wish} ({measure.reading(placed.measure(measure))}, needs {needed})"
}
