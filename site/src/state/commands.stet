// What the buttons and the keys can do.
import widgets/shortcuts { Command }
import ../rules/body { Part }
import ./aiming
import ./game

const aim_step = 15.0

// The parts that have a button and a key of their own.
pub table Handle | label: Str | part: Part {
  head           | "Head"     | :head
  hand           | "Hand"     | :near_hand
  hips           | "Hips"     | :hips
  foot           | "Foot"     | :near_foot
}

pub type Move =
  | grab(Handle)
  | grab_next
  | aim(x: F64, y: F64)
  | throw
  | cancel
  | turn_around
  | pick_next
  | take_back

fn command(id: Move, label: Str, keys: shortcuts.Keys) -> Command<Move> {
  Command { id, label, keys }
}

pub const all: List<Command<Move>> = [
  command(:grab(:head), "Hold the head", "1"),
  command(:grab(:hand), "Hold a hand", "2"),
  command(:grab(:hips), "Hold the hips", "3"),
  command(:grab(:foot), "Hold a foot", "4"),
  command(:grab_next, "Hold each part in turn", "5"),
  command(:aim(-aim_step, 0.0), "Aim nearer", "left"),
  command(:aim(aim_step, 0.0), "Aim further", "right"),
  command(:aim(0.0, -aim_step), "Aim higher", "up"),
  command(:aim(0.0, aim_step), "Aim lower", "down"),
  command(:aim(-1.0, 0.0), "Aim a little nearer", "shift+left"),
  command(:aim(1.0, 0.0), "Aim a little further", "shift+right"),
  command(:aim(0.0, -1.0), "Aim a little higher", "shift+up"),
  command(:aim(0.0, 1.0), "Aim a little lower", "shift+down"),
  command(:throw, "Throw", "space"),
  command(:cancel, "Put it down, or pick nobody", "escape"),
  command(:turn_around, "Turn it around", "t"),
  command(:pick_next, "Pick each figure in turn", "p"),
  command(:take_back, "Take back the picked one, or the last", "z"),
]

pub fn is_allowed(move: Move) -> Bool {
  match move {
    :grab(_) | :grab_next | :turn_around => game.can_grab
    :aim(_, _) | :throw => game.grip is not none
    :cancel => game.grip is not none or game.picked is not none
    :pick_next => game.can_pick
    // If the picked figure has to stay, trying is how the player hears why.
    :take_back => game.can_take_back or game.picked is not none
  }
}

pub fn run(move: Move) {
  match move {
    :grab(handle) => game.grab(handle.part)
    :grab_next => game.grab(part_after(game.grip))
    :aim(x, y) => aiming.nudge(x, y)
    :throw => game.throw_at(aiming.target)
    :cancel => if game.picked is none { game.put_down() } else { game.pick(none) }
    :turn_around => game.turn_around()
    :pick_next => game.pick_next()
    :take_back => game.take_back()
  }
}

fn part_after(grip: Part?) -> Part {
  if grip is some(part) { Part.all[(Int(part) + 1) % Part.all.size] } else { :hips }
}

var listener = shortcuts.Listener()

pub fn press(event: KeyEvent) {
  move = @listener.press(event, all.filter(it => is_allowed(it.id))) else return

  // If a button kept the focus, a Space that came after the throw would press it.
  Window.focus("stage")

  // A key that's held a moment too long shouldn't empty the window.
  if move is :aim(_, _) or not event.repeat { run(move) }
}
