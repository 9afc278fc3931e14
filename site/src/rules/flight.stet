// A thrown mannequin, from the dresser's hand until it comes to rest. Its joints lock two seconds
// after it first touches anything. If it's off balance then, it topples as a statue would.
import ../physics/linear { Column, across, down, turn, zeros }
import ../physics/motion { Joints, Motion, tick_seconds, ticks_per_second }
import ./body { Part, Posture }
import ./figure { Figure }
import ./geometry { point }
import ./room { Solid }

const ticks_to_lock = 2 * ticks_per_second

// A locked figure is at rest once it has kept still for this long.
const ticks_to_settle = ticks_per_second / 8

// Most have toppled by this time, and one that's still moving is probably rocking.
const ticks_to_steady = ticks_to_lock + ticks_per_second / 2

// One that's wedged may tremble forever, and a slow tumble would eat up the minute, so the wait has
// an end.
const longest_landing = 6 * ticks_per_second

// `landed_for` counts the ticks since the first contact, and is none until then.
pub type Flight {
  pub readonly figure: Figure,
  pub readonly landed_for: Int? = none,
  speeds: Column,
  slack: Posture,
  still_for: Int = 0,
}
  claim if @still_for > 0 { is_still(@speeds) }

pub fn Flight.new(figure: Figure, speeds: Column, slack: Posture) -> Flight {
  claim result.landed_for is none

  Flight { figure, speeds, slack }
}

pub fn Flight.is_locked(self) -> Bool {
  claim result == (@landed_for is some(ticks) and ticks >= 2 * ticks_per_second)

  (@landed_for else 0) >= ticks_to_lock
}

pub fn Flight.is_at_rest(self) -> Bool {
  // Nobody is frozen in the middle of a fall.
  claim if result {
    @is_locked() and @still_for >= ticks_per_second / 8 and is_still(@speeds)
  }

  @is_locked() and @still_for >= ticks_to_settle
}

pub fn Flight.is_over(self) -> Bool {
  // Nobody waits more than four seconds after the lock.
  claim result
    == (@is_at_rest() or (@landed_for is some(ticks) and ticks >= (2 + 4) * ticks_per_second))

  @is_at_rest() or (@landed_for else 0) >= longest_landing
}

// How far the joints are on their way to locking, from 0 to 1.
pub fn Flight.stiffness(self) -> F64 { min(F64(@landed_for else 0) / F64(ticks_to_lock), 1.0) }

// Moves on by one tick, and returns how hard the mannequin was knocked.
pub fn Flight.tick(edit self, solids: [Solid]) -> ignorable F64 {
  // A locked figure stays locked, and none of its joints moves.
  claim if old @is_locked() {
    @is_locked() and identical(@figure.posture, old @figure.posture)
  }

  // The count starts at the first knock, and no later one starts it again.
  claim match old @landed_for {
    some(ticks) => @landed_for is some(now) and now == ticks + 1
    none => if result > 0.0 { @landed_for == some(0) } else { @landed_for is none }
  }

  // Stillness is counted a tick at a time.
  claim @still_for == 0 or @still_for == old @still_for + 1

  // Whatever the physics proposes, no limb is ever pushed through anything.
  claim if room.is_clear(old @figure, solids) { room.is_clear(@figure, solids) }

  Step { figure, speeds, knock } = @safe_step(solids)
  braked = if @is_rocking(speeds, knock) { linear.scaled(speeds, 0.8) } else { speeds }
  @still_for = if @is_locked() and is_still(braked) { @still_for + 1 } else { 0 }
  @speeds = braked
  @figure = figure

  if @landed_for is some(ticks) { @landed_for = ticks + 1 } else if knock > 0.0 { @landed_for = 0 }
  knock
}

// `tick` in a form that a claim can call.
pub fn Flight.ticked(self, solids: [Solid]) -> Flight {
  var next = self
  next.tick(solids)
  next
}

data Step { figure: Figure, speeds: Column, knock: F64 }

// A hand or a foot can't always fold as fast as a hard landing needs, and the body would drive it
// into what it hit. The whole figure then takes that tick's blow in one piece, or else stops dead.
fn Flight.safe_step(self, solids: [Solid]) -> Step {
  // It never stops dead while it could move, whether loosely or in one piece.
  spec moves = [@step(@joints(), solids), @step(:locked, solids)]
  claim if any it in moves { room.is_clear(it.figure, solids) } {
    any it in moves { identical(result, it) }
  }

  usual = @step(@joints(), solids)

  // One that left the hand tangled in an earlier figure has to be free to come loose.
  if room.is_clear(usual.figure, solids) or not room.is_clear(@figure, solids) { return usual }

  braced = @step(:locked, solids)
  if room.is_clear(braced.figure, solids) { return braced }
  Step { figure: @figure, speeds: zeros, knock: braced.knock }
}

fn Flight.step(self, joints: Joints, solids: [Solid]) -> Step {
  Motion { speeds, knock } = motion.next(@figure, @speeds, joints, solids)
  var moved = @figure
  carry(edit moved, speeds)
  if joints is not :locked { flex(edit moved, speeds) }
  Step { figure: moved, speeds, knock }
}

// The joints thicken as the lock comes on, so it catches a figure halfway through its slump.
fn Flight.joints(self) -> Joints {
  if @is_locked() { :locked } else { :loose(0.12 + 8.0 * @stiffness(), @slack) }
}

// Hips and heads are round, and friction takes nothing from a roll, so a locked figure would rock
// on them forever. It's braked only while its turn is slowing, which leaves it free to fall.
fn Flight.is_rocking(self, next: Column, knock: F64) -> Bool {
  (@landed_for else 0) >= ticks_to_steady
    and knock > 0.0
    and next[turn(:hips)].abs() < @speeds[turn(:hips)].abs()
}

fn is_still(speeds: Column) -> Bool {
  speeds[across].hypot(speeds[down]) < 4.0 and speeds[turn(:hips)].abs() < 0.05
}

// Whether a locked figure that's let go here would stay about where it is. One that's slowly
// starting to tip gets to twice the speed that counts as still, and a falling one to over twenty
// times.
pub fn is_held_up(figure: Figure, solids: [Solid]) -> Bool {
  // No throw spins anywhere near this far, and a much greater tilt would round the bends away.
  if not (figure.tilt.abs() < 1e9) { return false }

  var released = let_go(figure)
  for _ in 0..ticks_to_settle {
    released.tick(solids)
    if not is_still(linear.scaled(released.speeds, 1.0 / 6.0)) { return false }
  }

  true
}

// Whether it would also be within 4 cm and 4° of here for a whole second. One that has lost what it
// leaned on can start to topple slowly enough to count as held up.
pub fn keeps_balance(figure: Figure, solids: [Solid]) -> Bool {
  var released = let_go(figure)
  for _ in 0..ticks_per_second {
    released.tick(solids)
    shift = (released.figure.position - figure.position).length()
    if not (shift < 4.0 and (released.figure.tilt - figure.tilt).abs() < 4.0) { return false }
  }

  true
}

fn let_go(figure: Figure) -> Flight {
  Flight { figure, landed_for: ticks_to_steady, speeds: zeros, slack: figure.posture }
}

// Moves and turns the whole figure, by one tick's worth.
pub fn carry(edit figure: Figure, speeds: Column) {
  figure.position += point(speeds[across], speeds[down]) * tick_seconds
  figure.tilt += (speeds[turn(:hips)] * tick_seconds).to_degrees()
}

// Bends each joint, by one tick's worth.
pub fn flex(edit figure: Figure, speeds: Column) {
  for part in Part.all {
    change = figure.sense(part) * (speeds[turn(part)] * tick_seconds).to_degrees()
    figure.posture.bend_to(part, figure.posture.bend(part) + change)
  }
}
