// Turns drags, sliders and keys into changes to Sunday's furniture. A piece that's being carried
// is only drawn there, and joins the arrangement when it's let go.
import ../rules/arrangement { Arrangement }
import ../rules/geometry { Point }
import ../rules/room { Furniture, Prop }
import ./game

const key_step = 15

// What has hold of a piece: its slider, or a pointer that's dragging in the window.
pub type Carrier = slider | pointer(Int)

// `offset` is how far from the piece's place a pointer took hold.
data Carrying { piece: Prop, by: Carrier, offset: F64 = 0.0 }

var carrying: Carrying? = none
var hovering_at: Point? = none
pub var notice = ""

pub live carried: Prop? = @carrying?.piece

pub live props = game.scene.props().map(prop => {
  if @carried is some(moved) and moved.kind == prop.kind { moved } else { prop }
})

pub live is_misfit = @carried is some(moved) and not game.scene.furniture().has_room(moved)
pub live is_over_a_piece = @hovering_at is some(at) and piece_at(at) is not none

task stop_arranging {
  run while not game.can_arrange

  put_back()
  @notice = ""
}

pub fn add(kind: Furniture) {
  var has_room = true
  rearrange(it => has_room = it.add(kind) or it.has(kind))
  if not has_room { @notice = "There's no room for the {kind.noun}." }
}

pub fn remove(kind: Furniture) { rearrange(it => it.remove(kind)) }
pub fn restore_usual() { rearrange(it => it = Arrangement.usual(:after_hours)) }

// Only its carrier can let go of a piece. So a slider that loses the focus just after a drag has
// begun doesn't end the drag, and neither does a second finger.
pub fn let_go(carrier: Carrier) {
  if @carrying?.by == carrier { set_down() }
}

pub fn cancel(carrier: Carrier) {
  if @carrying?.by == carrier { put_back() }
}

pub fn put_back() { @carrying = none }

fn set_down() {
  moved = copy @carried else return
  var fits = true
  rearrange(it => fits = it.slide(moved))
  if not fits {
    @notice = "The {moved.kind.noun} doesn't fit there, and has gone back."
  }
}

fn rearrange(make: fn(edit Arrangement)) {
  put_back()
  @notice = ""
  game.rearrange(make)
}

// Moves the piece that's carried. If there's none, its slider has taken hold of it.
fn carry(kind: Furniture, x: Int) {
  piece = arrangement.within_glass(kind, x)
  if edit @carrying is some(it) {
    it.piece = piece
  } else {
    @carrying = Carrying { piece, by: :slider }
  }

  @notice = ""
}

pub fn slide(kind: Furniture, x: Int) {
  // A finger can move this slider while another still has the focus, and its piece.
  if @carrying is some(it) and it.by == :slider and it.piece.kind != kind { set_down() }
  carry(kind, x)
}

// A slider's own arrows would let go at every step, so no piece could get past another.
pub fn press_key(kind: Furniture, event: KeyEvent) {
  step = if event.shift { 1 } else { key_step }
  x = (@props.first_where(prop => prop.kind == kind) else return).x
  match event.key {
    "ArrowLeft" | "ArrowDown" => slide(kind, x - step)
    "ArrowRight" | "ArrowUp" => slide(kind, x + step)
    "Escape" => put_back()
    "Shift" => return
    else => return set_down()
  }

  event.prevent_default()
}

fn piece_at(at: Point) -> Prop? {
  if game.can_arrange { game.scene.furniture().piece_at(at) } else { none }
}

pub fn take_hold(pointer: Int, at: Point) {
  if @carrying?.by is some(:pointer(_)) { return }
  piece = piece_at(at) else return
  @carrying = Carrying { piece, by: :pointer(pointer), offset: at.x - F64(piece.x) }
}

pub fn move(pointer: Int, at: Point) {
  @hovering_at = at
  if @carrying is some(it) and it.by == :pointer(pointer) {
    carry(it.piece.kind, (at.x - it.offset).round().to_int_clamped())
  }
}
