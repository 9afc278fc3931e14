// Turns the pointer's movements into grabs and throws. One drag can do both, or a press can grab a
// limb and a second one throw.
import ../rules/arc
import ../rules/body { Part }
import ../rules/geometry { Point, point }
import ../rules/room { glass_left }
import ./game

// A press this close to a limb takes hold of it. It's generous, for fingers on a small screen.
const reach = 30.0

pub var target = point(520.0, 440.0)

// The pointer that's down. Any other is ignored until it lifts.
var pressed: Int? = none
var hovering_at: Point? = none

pub live hovered: Part? = if @hovering_at is some(at) and @pressed is none {
  part_near(at)
} else {
  none
}

fn part_near(at: Point) -> Part? {
  if not game.can_grab or at.x >= glass_left { return none }
  (try game.now.current()).part_at(at, reach)
}

// Grabs a limb, or aims the mannequin that's held. Returns false if the press does neither.
pub fn press(pointer: Int, at: Point) -> Bool {
  if is_second(pointer) { return false }
  if part_near(at) is some(part) { game.grab(part) }
  if game.grip is none { return false }
  @pressed = pointer
  move(pointer, at)
  true
}

pub fn move(pointer: Int, at: Point) {
  if is_second(pointer) { return }
  @hovering_at = at
  if game.grip is not none and at.x >= glass_left { @target = arc.within_window(at) }
}

// Letting go in the stockroom throws nothing, and leaves the mannequin dangling.
pub fn release(pointer: Int, at: Point) {
  if @pressed != pointer { return }
  @pressed = none
  if at.x >= glass_left { game.throw_at(at) }
}

pub fn cancel(pointer: Int) {
  if @pressed == pointer { @pressed = none }
}

pub fn nudge(x: F64, y: F64) { @target = arc.within_window(@target + point(x, y)) }

pub fn leave() { @hovering_at = none }

fn is_second(pointer: Int) -> Bool { @pressed is some(first) and first != pointer }
