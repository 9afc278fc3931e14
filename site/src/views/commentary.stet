// The line under the window, which says what to do or what has just happened.
import ../rules/remarks
import ../rules/round { stock }
import ../state/game

live missed = game.now.missed
live landing = game.now.landing()

fn message() -> Text {
  count = game.window.size
  if game.grip is some(part) and game.current_name is some(name) {
    return "You have {name.label} by the {part.bone.name.replace("_", " ")}. Aim into the window, and let go or click to throw."
  }

  if @landing is some(name) { return "There goes {name.label}…" }
  if @missed is some(name) {
    return "{name.label} didn't settle in the window, and is back in stock. Have another go."
  }

  if count == 0 and game.current_name is some(name) {
    return "Throw {name.label} into the window. Joints lock two seconds after first contact."
  }

  remark = remarks.about(count - 1, game.window, game.roles)
  if count < stock {
    remark
  } else {
    "{remark} That was the last one, so take it back or open the shop."
  }
}

pub view Commentary() {
  <p id="commentary" role="status">{message()}</p>
}
