// What a mouse or a finger does in the picture.
import ../art/shop
import ../rules/geometry { Point, point }
import ../rules/names { Name }
import ./aiming
import ./arranging
import ./game

// A press goes to the first of these that can use it: the placed figure that it's on, the mannequin
// that's waiting or held, and the window. One on a figure comes here from that figure, and then
// again from the picture unless it's stopped.
pub fn press(event: PointerEvent, on_figure: Name? = none) {
  if event.button != 0 { return }

  if on_figure is some(name) {
    if not game.can_pick { return }
    event.stop_propagation()
    return game.pick(name)
  }

  // A slider has the focus until after this press, and after a grab it's too late to let go.
  arranging.let_go(:slider)
  at = position(event)
  if aiming.press(event.id, at) { return }

  // A window has figures to pick or furniture to arrange, and never both.
  if game.can_pick { game.pick(figure_near(at, event.touch)) }
  if game.can_arrange { arranging.take_hold(event.id, at) }
}

pub fn move(event: PointerEvent) {
  aiming.move(event.id, position(event))
  arranging.move(event.id, position(event))
}

pub fn release(event: PointerEvent) {
  aiming.release(event.id, position(event))
  arranging.let_go(:pointer(event.id))
}

pub fn cancel(event: PointerEvent) {
  aiming.cancel(event.id)
  arranging.cancel(:pointer(event.id))
}

// The event has to be the picture's, and not a figure's.
fn position(event: PointerEvent) -> Point { point(event.x, event.y) * (shop.width / event.width) }

// A limb is only a few pixels wide on a phone, so a press that just misses picks the nearest
// figure.
fn figure_near(at: Point, is_finger: Bool) -> Name? {
  reach = if is_finger { 25.0 } else { 8.0 }
  nearest = try game.window.min_by(placed => placed.figure.distance(at))
  if nearest.figure.distance(at) <= reach { nearest.name } else { none }
}
