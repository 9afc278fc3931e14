// Steps that the rules' tests share.
import json
import ../physics/motion { ticks_per_second }
import ./body { Part }
import ./displays { Display }
import ./figure { Facing }
import ./geometry { Point, point }
import ./hold { Down }
import ./round { Kept, Round, stock }
import ./scene { Scene }

// A throw for a test to generate. `X` is the range that the test draws `x` from.
pub data Throw<X> { grip: Part, facing: Facing, x: X, y: Down }

// A day as it starts, with its usual furniture.
pub fn usual_round(display: Display) -> Round { Round.fresh(Scene.usual(display)) }

pub fn pass(edit game: Round, seconds: Int) {
  for _ in 0..seconds * ticks_per_second { game.tick() }
}

pub fn launch(edit game: Round, grip: Part, facing: Facing, ticks_held: Int, target: Point) {
  if game.facing != facing { game.turn_around() }
  game.grab(grip)
  for _ in 0..ticks_held { game.tick() }
  game.throw_at(target)
}

// Holds a mannequin for two seconds, throws it, and waits until it's at rest.
pub fn toss(edit game: Round, grip: Part, facing: Facing, x: F64, y: F64) {
  launch(edit game, grip, facing, 2 * ticks_per_second, point(x, y))
  while game.phase is :thrown(_) { game.tick() }
}

// Sunday, with figures thrown from right to left, until the stock runs out unless `count` is given.
pub fn crowded_sunday(count: Int = stock) -> Round {
  var sunday = usual_round(:after_hours)
  for i in 0..count { toss(edit sunday, :head, :left, 850.0 - 60.0 * F64(i), 300) }
  sunday
}

// Saves a round and restores it, by way of text as the page does.
pub fn brought_back(left: Round) -> Round? {
  Round.restore(left.scene, try json.try_decode<Kept>(json.encode(left.kept())))
}
