// Where the week's windows are kept between visits. Each day has a key of its own, so that damage
// to one costs no other, and tabs on different days don't overwrite each other.
import json { Json }
import page
import ../rules/arrangement { Arrangement }
import ../rules/displays { Display }
import ../rules/link
import ../rules/room { Prop }
import ../rules/round { Kept, Round }
import ../rules/scene { Day, Scene }
import ./guest

pub const key_prefix = "window/"
const last_day_key = "day"

// Naming the tab makes a grab a change that the other tabs hear, even if the window is the same.
// Only Sunday saves its furniture, and only Guest the link that its window was thrown for.
data Saved { window: Kept, tab: Text, furniture: List<Prop>? = none, link: Text? = none }
Saved is Json { is_saved = true }

var this_tab = page.uuid()

// `stored` is what the browser held when this tab last looked. `latest` differs if it wouldn't
// save.
data Entry { stored: Text?, latest: Text? }

var entries = Map.of(scene.days, day => (day, read(day)))

fn key(day: Day) -> Text { key_prefix + day.id() }

fn read(day: Day) -> Entry {
  stored = Storage.get(:local, key(day))
  Entry { stored, latest: stored }
}

// Brings this tab's copy of a day up to date for `load`, and returns whether another tab had
// changed it. A guest's window is no use without its request, so that's read again with it.
pub fn read_again(day: Day) -> ignorable Bool {
  found = read(day)
  if found.stored == @entries[day].stored { return false }
  @entries[day] = found
  if day is :guest { guest.read_again() }
  true
}

// A day starts empty if what's kept of it can't be read, or breaks a rule. With no guest, Monday
// stands in for it.
pub fn load(day: Day) -> Round {
  usual = match day {
    :weekly(display) => Scene.usual(display)
    :guest => Scene.guest(guest.request else return load(:weekly(:tea)))
  }

  restored(usual) else Round.fresh(usual)
}

fn restored(usual: Scene) -> Round? {
  saved = try json.try_decode<Saved>(try @entries[usual.day()].latest)
  if not saved.is_for(usual) { return none }
  if saved.furniture is some(props) and usual.is_free_play() {
    return Round.restore(Scene.sunday(try Arrangement.of(props)), saved.window)
  }

  Round.restore(usual, saved.window)
}

fn Saved.is_for(self, played: Scene) -> Bool {
  if played is :guest(request) {
    @link is some(text) and link.leads_to(text, request)
  } else {
    @link is none
  }
}

fn link_of(played: Scene) -> Text? {
  if played is :guest(request) { link.write(request) } else { none }
}

pub fn save(left: Round) {
  // A guest's window is never written over a day's.
  claim before Storage.set(_, written, _) {
    if left.scene is :guest(_) {
      every display: Display { written != key(:weekly(display)) }
    }
  }

  furniture = if left.scene.is_free_play() { left.scene.props() } else { none }
  text =
    json.encode(Saved { window: left.kept(), tab: @this_tab, furniture, link: link_of(left.scene) })
  edit entry = @entries[left.scene.day()]
  if Storage.set(:local, key(left.scene.day()), text) { entry.stored = text }
  entry.latest = text
}

// A tab that's reloaded has a last day of its own, and a new one goes by the others.
pub fn last_day() -> Day {
  id = Storage.get(:session, last_day_key) else Storage.get(:local, last_day_key)
  scene.days.first_where(day => day.id() == id) else :weekly(:tea)
}

pub fn set_last_day(day: Day) {
  _ = Storage.set(:session, last_day_key, day.id())
  _ = Storage.set(:local, last_day_key, day.id())
}
