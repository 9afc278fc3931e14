// Where the week's windows are kept between visits. Each day has a key of its own, so that damage
// to one costs no other, and tabs on different days don't overwrite each other.
import json { Json }
import page
import ../rules/arrangement { Arrangement }
import ../rules/displays { Display }
import ../rules/room { Prop }
import ../rules/round { Kept, Round }
import ../rules/scene { Scene }

pub const key_prefix = "window/"
const last_day_key = "day"

// Naming the tab makes a grab a change that the other tabs hear, even if the window is the same.
// Only Sunday saves its furniture.
data Saved { window: Kept, tab: Text, furniture: List<Prop>? = none }
Saved is Json { is_saved = true }

var this_tab = page.uuid()

// `stored` is what the browser held when this tab last looked. `latest` differs if it wouldn't
// save.
data Day { stored: Text?, latest: Text? }

var days = Display.all.map(display => read(display))

fn key(display: Display) -> Text { key_prefix + display.name }

fn read(display: Display) -> Day {
  stored = Storage.get(:local, key(display))
  Day { stored, latest: stored }
}

// Takes in another tab's change to this day, and returns whether there was one.
pub fn catch_up(display: Display) -> ignorable Bool {
  found = read(display)
  if found.stored == @days[Int(display)].stored { return false }
  @days[Int(display)] = found
  true
}

// A day starts empty if what's kept of it can't be read, or breaks a rule.
pub fn load(display: Display) -> Round { restored(display) else Round(display) }

fn restored(display: Display) -> Round? {
  saved = try json.try_decode<Saved>(try @days[Int(display)].latest)
  scene = match saved.furniture {
    some(props) if display.is_free_play() => Scene.sunday(try Arrangement.of(props))
    else => Scene.usual(display)
  }

  Round.restore(scene, saved.window)
}

pub fn save(left: Round) {
  furniture = if left.scene.is_free_play() { left.scene.props() } else { none }
  text = json.encode(Saved { window: left.kept(), tab: @this_tab, furniture })
  edit day = @days[Int(left.scene.display)]
  if Storage.set(:local, key(left.scene.display), text) { day.stored = text }
  day.latest = text
}

// A tab that's reloaded has a last day of its own, and a new one goes by the others.
pub fn last_day() -> Display {
  name = Storage.get(:session, last_day_key) else Storage.get(:local, last_day_key)
  Display.from_name(name else "") else :tea
}

pub fn set_last_day(display: Display) {
  _ = Storage.set(:session, last_day_key, display.name)
  _ = Storage.set(:local, last_day_key, display.name)
}
