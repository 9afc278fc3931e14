// The line under the window, which says what to do or what has just happened.
import ../rules/names { Name }
import ../rules/remarks
import ../rules/round { Snag, stock }
import ../state/game

live missed = game.now.missed
live landing = game.now.landing()

fn message() -> Text {
  count = game.window.size
  if game.grip is some(part) and game.current_name is some(name) {
    return "You have {name.label} by the {part.bone.name.replace("_", " ")}. Aim into the window, and let go or click to throw."
  }

  if game.picked is some(name) and game.snag is some(snag) { return excuse(snag, name) }
  if game.picked_number is some(number) { return remarks.about(number, game.window, game.roles) }
  if @landing is some(name) { return "There goes {name.label}…" }
  if @missed is some(name) {
    return "{name.label} didn't settle in the window, and is back in stock. Have another go."
  }

  if count == 0 and game.current_name is some(name) {
    return "Throw {name.label} into the window. Joints lock two seconds after first contact."
  }

  remark = remarks.about(count - 1, game.window, game.roles)
  if count < stock {
    remark
  } else {
    "{remark} That was the last one, so take it back or open the shop."
  }
}

fn excuse(snag: Snag, picked: Name) -> Text {
  match snag {
    :landing(other) => "{other.label} is still landing. {picked.label} can't be taken back yet."
    :would_fall(other) =>
      "{other.label} would fall without {picked.label}. Take {other.label} back first."
    :would_lose(other, pose) => "{other.label} wouldn't be {pose.label} without {picked.label}. Take {other.label} back first."
  }
}

pub view Commentary() {
  <p id="commentary" role="status">{message()}</p>
}
