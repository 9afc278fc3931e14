// The round that's being played, and the player's moves in it.
import ../rules/arrangement { Arrangement }
import ../rules/body { Part }
import ../rules/geometry { Point }
import ../rules/names { Name }
import ../rules/review
import ../rules/round { Round, Snag }
import ../rules/room { Prop }
import ../rules/scene { Day }
import ./other_tabs
import ./shelf
import ./sound

pub var now = shelf.load(shelf.last_day())

// Why the picked figure wasn't taken back, if that has been tried since it was picked.
pub var snag: Snag? = none

// `now` changes in every frame and these seldom do, so most views read these.
pub live scene = @now.scene
pub live day = @scene.day()
pub live window = @now.window
pub live roles = @scene.roles()
pub live standings = review.standings(@roles, @window)
pub live filled = @standings.count(standing => standing is :filled(_))
pub live stars = review.stars(@filled, @roles.size, @window.size)
pub live seconds_left = @now.seconds_left()
pub live has_begun = @now.has_begun
pub live is_open = @now.phase is :open
pub live grip: Part? = if @now.phase is :holding(held) { held.grip } else { none }
pub live current_name = @now.current_name()
pub live is_locked = @now.phase is :thrown(thrown) and thrown.is_locked()
pub live can_grab = @now.can_grab()
pub live picked = @now.picked
pub live picked_number = @now.picked_number()
pub live can_pick = @now.can_pick()
pub live can_take_back = @now.can_take_back()
pub live can_open = @now.can_open()
pub live can_arrange = @now.can_arrange()

// Puts a day's saved window in place of the round that's showing, which isn't saved first.
pub fn load(day: Day) { @now = shelf.load(day) }

pub fn grab(part: Part) { change(it => it.grab(part)) }
pub fn put_down() { change(it => it.put_down()) }
pub fn turn_around() { change(it => it.turn_around()) }
pub fn open_early() { change(it => it.open_early()) }
pub fn throw_at(target: Point) { change(it => it.throw_at(target)) }

pub fn pick(name: Name?) {
  change(it => it.pick(name))
  @snag = none
}

pub fn pick_next() {
  change(it => it.pick_next())
  @snag = none
}

pub fn take_back() {
  // News from another tab ends the pick, and the latest figure mustn't go in the picked one's
  // place.
  meant = @picked
  var refusal: Snag? = none
  change(it => if it.picked == meant { refusal = it.take_back() })
  @snag = refusal
}

pub fn rearrange(make: fn(edit Arrangement)) {
  change(it => {
    var furniture = copy it.scene.furniture()
    make(edit furniture)
    it.arrange(furniture)
  })
}

// Every move and tick comes through here, so that whatever the page shows has been saved.
pub fn change(make: fn(edit Round)) {
  other_tabs.give_way()
  before = outline(@now)
  make(edit @now)
  if outline(@now) != before { shelf.save(@now) }
  if @is_open and not before.is_open { sound.doorbell(@stars) }
}

// What's kept of a round changes only when this does, apart from a fraction of a second.
data Outline {
  figure_count: Int,
  seconds_left: Int,
  has_begun: Bool,
  // This isn't kept, but it makes a grab a change that other tabs give way to.
  is_running: Bool,
  is_open: Bool,
  furniture: List<Prop>,
}

fn outline(it: Round) -> Outline {
  Outline {
    figure_count: it.window.size,
    seconds_left: it.seconds_left(),
    has_begun: it.has_begun,
    is_running: it.is_running,
    is_open: it.phase is :open,
    furniture: it.scene.props(),
  }
}
