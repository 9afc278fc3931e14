// Turns drags, sliders and keys into changes to Sunday's furniture. A piece that's being carried
// is only drawn there, and joins the arrangement when it's let go.
import ../rules/arrangement { Arrangement }
import ../rules/geometry { Point }
import ../rules/room { Furniture, Prop }
import ./game

const key_step = 15

pub var carried: Prop? = none
pub var notice = ""

// The pointer that's dragging in the window, and how far from the piece's place it took hold.
var drag: (Int, F64)? = none
var hovering_at: Point? = none

pub live props = game.scene.props().map(prop => {
  if @carried is some(moved) and moved.kind == prop.kind { moved } else { prop }
})

pub live is_misfit = @carried is some(moved) and not game.scene.furniture().has_room(moved)
pub live is_over_a_piece = @hovering_at is some(at) and piece_at(at) is not none

task stop_arranging {
  run while not game.can_arrange

  put_back()
  @notice = ""
}

pub fn add(kind: Furniture) {
  var has_room = true
  rearrange(it => has_room = it.add(kind) or it.has(kind))
  if not has_room { @notice = "There's no room for the {kind.noun}." }
}

pub fn remove(kind: Furniture) { rearrange(it => it.remove(kind)) }
pub fn restore_usual() { rearrange(it => it = Arrangement.usual(:after_hours)) }

pub fn carry(kind: Furniture, x: Int) {
  if @carried is some(other) and other.kind != kind { let_go_of_slider() }
  @carried = arrangement.within_glass(kind, x)
  @notice = ""
}

// A slider loses the focus just after a drag in the window begins, and mustn't end that.
pub fn let_go_of_slider() {
  if @drag is none { let_go() }
}

fn let_go() {
  moved = copy @carried else return
  var fits = true
  rearrange(it => fits = it.slide(moved))
  if not fits {
    @notice = "The {moved.kind.noun} doesn't fit there, and has gone back."
  }
}

pub fn put_back() {
  @carried = none
  @drag = none
}

fn rearrange(make: fn(edit Arrangement)) {
  put_back()
  @notice = ""
  game.rearrange(make)
}

// A slider's own arrows would let go at every step, so no piece could get past another.
pub fn press_key(kind: Furniture, event: KeyEvent) {
  step = if event.shift { 1 } else { key_step }
  x = (@props.first_where(prop => prop.kind == kind) else return).x
  match event.key {
    "ArrowLeft" | "ArrowDown" => carry(kind, x - step)
    "ArrowRight" | "ArrowUp" => carry(kind, x + step)
    "Escape" => put_back()
    "Shift" => return
    else => return let_go()
  }

  event.prevent_default()
}

fn piece_at(at: Point) -> Prop? {
  if game.can_arrange { game.scene.furniture().piece_at(at) } else { none }
}

pub fn press(pointer: Int, at: Point) {
  if @drag is not none { return }
  prop = piece_at(at) else return
  @carried = prop
  @drag = (pointer, at.x - F64(prop.x))
}

pub fn move(pointer: Int, at: Point) {
  @hovering_at = at
  if @drag is some((first, offset)) and first == pointer and @carried is some(moved) {
    carry(moved.kind, (at.x - offset).round().to_int_clamped())
  }
}

pub fn release(pointer: Int) {
  if is_dragging(pointer) { let_go() }
}

pub fn cancel(pointer: Int) {
  if is_dragging(pointer) { put_back() }
}

fn is_dragging(pointer: Int) -> Bool { @drag is some((first, _)) and first == pointer }
