// The round that's being played, and the loop that moves it on.
import widgets/dialog
import ../physics/motion { tick_seconds }
import ../rules/arrangement { Arrangement }
import ../rules/body { Part }
import ../rules/geometry { Point }
import ../rules/names { Name }
import ../rules/review
import ../rules/round { Round, Snag }
import ../rules/room { Prop }
import ../rules/scene { Day }
import ./links
import ./other_tabs
import ./shelf
import ./sound

pub var now = shelf.load(shelf.last_day())
pub var is_paused = false

// Why the picked figure wasn't taken back, if that has been tried since it was picked.
pub var snag: Snag? = none

// `now` changes in every frame and these seldom do, so most views read these.
pub live scene = @now.scene
pub live day = @scene.day()
pub live window = @now.window
pub live roles = @scene.roles()
pub live standings = review.standings(@roles, @window)
pub live filled = @standings.count(standing => standing is :filled(_))
pub live stars = review.stars(@filled, @roles.size, @window.size)
pub live seconds_left = @now.seconds_left()
pub live has_begun = @now.has_begun
pub live is_open = @now.phase is :open
pub live grip: Part? = if @now.phase is :holding(held) { held.grip } else { none }
pub live current_name = @now.current_name()
pub live is_locked = @now.phase is :thrown(thrown) and thrown.is_locked()
pub live can_grab = @now.can_grab()
pub live picked = @now.picked
pub live picked_number = @now.picked_number()
pub live can_pick = @now.can_pick()
pub live can_take_back = @now.can_take_back()
pub live can_open = @now.can_open()
pub live can_arrange = @now.can_arrange()

// Puts a day's saved window in place of the round that's showing, which isn't saved first.
pub fn load(day: Day) { @now = shelf.load(day) }

// The clock waits while this is running, which is as long as the question is up.
pub action dress_again() {
  skip if running

  other_tabs.give_way()
  asked_about: Day? = if @window.is_empty() { none } else { @day }
  if asked_about is not none {
    is_agreed = await dialog.confirm(
      "Dress {@day.label()}'s window again?",
      detail: "Everyone in it goes back into stock.",
      accept: "Empty the window",
      decline: "Keep it",
      is_destructive: true,
    )
    if not is_agreed { return }
  }

  // News from another tab may bring a figure, or another day, that nobody was asked about.
  change(it => if it.window.is_empty() or it.scene.day() == asked_about { it.start_over() })
}

pub fn set_paused(should_pause: Bool) { @is_paused = should_pause }
pub fn grab(part: Part) { change(it => it.grab(part)) }
pub fn put_down() { change(it => it.put_down()) }
pub fn turn_around() { change(it => it.turn_around()) }
pub fn open_early() { change(it => it.open_early()) }
pub fn throw_at(target: Point) { change(it => it.throw_at(target)) }

pub fn pick(name: Name?) {
  change(it => it.pick(name))
  @snag = none
}

pub fn pick_next() {
  change(it => it.pick_next())
  @snag = none
}

pub fn take_back() {
  // News from another tab ends the pick, and the latest figure mustn't go in the picked one's
  // place.
  meant = @picked
  var refusal: Snag? = none
  change(it => if it.picked == meant { refusal = it.take_back() })
  @snag = refusal
}

pub fn rearrange(make: fn(edit Arrangement)) {
  change(it => {
    var furniture = copy it.scene.furniture()
    make(edit furniture)
    it.arrange(furniture)
  })
}

// Every move and tick comes through here, so that whatever the page shows has been saved.
fn change(make: fn(edit Round)) {
  other_tabs.give_way()
  (before, was_open) = (outline(@now), @is_open)
  make(edit @now)
  if outline(@now) != before { shelf.save(@now) }
  if @is_open and not was_open { ring_the_doorbell() }
}

// What's kept of a round changes only when this does, apart from a fraction of a second.
fn outline(it: Round) -> (Int, Int, Bool, Bool, Bool, List<Prop>) {
  (
    it.window.size,
    it.seconds_left(),
    it.has_begun,
    it.is_running,
    it.phase is :open,
    it.scene.props(),
  )
}

// Ticks have a fixed length, so a throw lands the same way at any frame rate.
task play {
  run while @now.is_running
    and not @is_open
    and not @is_paused
    and not dress_again.running
    and not links.is_asking

  var last_frame = await Window.next_frame(), owed = 0.0
  loop {
    frame = await Window.next_frame()

    // A hidden tab gets no frames, and shouldn't use up the minute.
    owed += min(frame - last_frame, 100.0) / 1000.0
    last_frame = frame
    var knock = 0.0
    change(it => {
      while owed >= tick_seconds {
        owed -= tick_seconds
        knock = max(knock, it.tick())
      }
    })

    sound.knock(knock)
  }
}

task sound_the_lock {
  run while @is_locked

  sound.lock()
}

task sound_the_last_seconds {
  run while @now.is_running and 0 < @seconds_left <= 10
  restart on @seconds_left

  sound.tick()
}

fn ring_the_doorbell() {
  if @stars >= 2 { sound.chime([523.0, 659.0, 784.0, 1047.0]) } else { sound.chime([392.0, 311.0]) }
}
