// The tests that poses are made of. Each looks at an angle, a height or a kind of contact.
import ./body { Bone }
import ./measures { Measure, Placed, Spot, Touch }
import ./room { Furniture, Owner }

pub type Region = seat | trunk | upper_body | feet

table covers(region: Region, bone: Bone) -> Bool {
  :seat       | :hips or :thigh => true
  :trunk      | :hips or :chest => true
  :upper_body | :head or :chest or :upper_arm or :forearm or :hand => true
  :feet       | :foot           => true
  _           | _               => false
}

pub type Surface = floor | friend | furniture | prop(Furniture)

fn Surface.includes(self, owner: Owner) -> Bool {
  match self {
    :floor => owner is :floor
    :friend => owner is :figure(_, _)
    :furniture => owner is :prop(_)
    :prop(kind) => owner == :prop(kind)
  }
}

pub type Test =
  | at_least(Measure, Int)
  | at_most(Measure, Int)
  | between(Measure, Int, Int)
  | touches(Region, Surface)
  | rests_on(Region, Surface)
  // The spot is at most this high, and its part rests on the floor. A low one may be propped up.
  | grounded(Spot, Int)

// `wish` says in the manager's words what `test` looks for.
pub data Condition { wish: Text, test: Test }

pub fn Condition.new(wish: Str, test: Test) -> Condition { Condition { wish, test } }

pub fn Condition.is_met(self, placed: Placed) -> Bool {
  match @test {
    :at_least(measure, low) => placed.measure(measure) >= low
    :at_most(measure, high) => placed.measure(measure) <= high
    :between(measure, low, high) => low <= placed.measure(measure) <= high
    :touches(_, _) | :rests_on(_, _) => @contact(placed) is not none
    :grounded(spot, high) => placed.measure(spot.height) <= high and @contact(placed) is not none
  }
}

// The touch that meets this condition, if it's about one.
pub fn Condition.contact(self, placed: Placed) -> Touch? {
  match @test {
    :touches(region, surface) => placed.touches.first_where(it => joins(it, region, surface))
    :rests_on(region, surface) =>
      placed.touches.first_where(it => it.is_beneath and joins(it, region, surface))
    :grounded(spot, _) => {
      part = placed.part_at(spot)
      placed.touches.first_where(it => it.is_beneath and it.part == part and it.owner is :floor)
    }
    else => none
  }
}

fn joins(touch: Touch, region: Region, surface: Surface) -> Bool {
  covers(region, touch.part.bone) and surface.includes(touch.owner)
}

// Roughly how badly an unmet condition is missed. A missing contact counts as 25° or 25 cm.
pub fn Condition.distance(self, placed: Placed) -> Int {
  match @test {
    :at_least(measure, low) => low - placed.measure(measure)
    :at_most(measure, high) => placed.measure(measure) - high
    :between(measure, low, high) =>
      max(low - placed.measure(measure), placed.measure(measure) - high)
    :touches(_, _) | :rests_on(_, _) => 25
    :grounded(spot, high) => max(placed.measure(spot.height) - high, 1)
  }
}

// The wish, with what was measured and what would have done.
pub fn Condition.shortfall(self, placed: Placed) -> Text {
  (measure, needed) = match @test {
    :at_least(it, low) if it is :hand_height | :foot_height => (it, "{low} cm above")
    :at_least(it, low) => (it, "{low}{it.unit()} or more")
    :at_most(it, high) => (it, "{high}{it.unit()} or less")
    :between(it, low, high) => (it, "{low} to {high}{it.unit()}")
    :grounded(spot, _) => (spot.height, "to touch it")
    :touches(_, _) | :rests_on(_, _) => return @wish
  }

  "{@wish} ({measure.reading(placed.measure(measure))}, needs {needed})"
}
