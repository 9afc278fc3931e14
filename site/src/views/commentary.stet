// The line under the window, which says what to do or what has just happened.
import ../rules/names
import ../rules/remarks
import ../rules/round { stock }
import ../state/game

live has_missed = game.now.has_missed
live is_in_flight = game.now.phase is :thrown(_)

fn message() -> Text {
  count = game.window.size
  if game.grip is some(part) {
    return "You have {names.of(count)} by the {part.bone.name.replace("_", " ")}. Aim into the window, and let go or click to throw."
  }

  if @is_in_flight { return "There goes {names.of(count)}…" }
  if @has_missed {
    return "{names.of(count)} didn't settle in the window, and is back in stock. Have another go."
  }

  if count == 0 {
    return "Throw {names.of(0)} into the window. Joints lock two seconds after first contact."
  }

  remark = remarks.about(count - 1, game.window, game.roles)
  if count < stock {
    remark
  } else {
    "{remark} That was the last one, so take it back or open the shop."
  }
}

pub view Commentary() {
  <p id="commentary" role="status">{message()}</p>
}
