// Where the week's windows are kept between visits. Each day has a key of its own, so that damage to
// one costs no other.
import json
import ../rules/displays { Display }
import ../rules/round { Kept, Round }

const last_day_key = "day"

fn key(display: Display) -> Text { "window/{display.name}" }

// Each day's latest text, whether or not the browser would save it.
var texts: List<Text?> = Display.all.map(display => Storage.get(:local, key(display)))

// A day starts empty if what's kept of it can't be read, or breaks a rule.
pub fn load(display: Display) -> Round { restored(display) else Round(display) }

fn restored(display: Display) -> Round? {
  Round.restore(display, try json.try_decode<Kept>(try @texts[Int(display)]))
}

pub fn save(left: Round) {
  text = json.encode(left.kept())
  _ = Storage.set(:local, key(left.display), text)
  @texts[Int(left.display)] = text
}

pub fn last_day() -> Display { Display.from_name(Storage.get(:local, last_day_key) else "") else :tea }

pub fn set_last_day(display: Display) { _ = Storage.set(:local, last_day_key, display.name) }
