// One window, from the first grab until the shop opens.
import ../physics/motion { ticks_per_second }
import ./arrangement { Arrangement }
import ./body { Part }
import ./casting
import ./figure { Facing, Figure }
import ./flight { Flight }
import ./geometry { Point }
import ./hold { Hold }
import ./measures { Placed }
import ./names { Name }
import ./poses { Pose }
import ./review
import ./room { Solid }
import ./scene { Scene }

part kept
part picking

pub const stock = 8

const minute = 60 * ticks_per_second

pub type Phase = ready | holding(Hold) | thrown(Flight) | open

pub type Round {
  pub readonly scene: Scene,
  pub readonly phase: Phase = :ready,
  // The figures that have come to rest, in the order that they were thrown.
  pub readonly window: List<Placed> = [],
  pub readonly facing: Facing = :left,
  pub readonly has_begun: Bool = false,
  // The clock waits for the first grab of each visit, so that there's time to read the request.
  pub readonly is_running: Bool = false,
  // Who was thrown last, if they went back into stock.
  pub readonly missed: Name? = none,
  // The figure that the player has singled out, to take back.
  pub readonly picked: Name? = none,
  // Who's held or on their way. It's settled at the grab, whoever is taken back afterward.
  in_hand: Name = :margot,
  ticks_left: Int = minute,
  // What the thrown mannequin can hit. It's worked out once for each throw.
  solids: List<Solid> = [],
}
  // There's never a mannequin more than the shop owns.
  claim @window.size + (if @phase is :holding(_) | :thrown(_) { 1 } else { 0 }) <= stock
  // No two share a name, counting the one that's held or on its way.
  claim has_no_namesakes(@window)
  claim if @phase is :holding(_) | :thrown(_) { not is_among(@in_hand, @window) }
  // Only a figure in the window is picked, and only while the shop is shut and nobody is held.
  claim if @picked is some(name) { is_among(name, @window) and @phase is :ready | :thrown(_) }
  // Nothing hangs in the air, waiting for the clock to start.
  claim if @phase is :holding(_) | :thrown(_) { @is_running }
  claim if @is_running { @has_begun }
  claim 0 <= @ticks_left <= 60 * ticks_per_second
  // Nothing happens before the first grab, and Sunday has no clock.
  claim if not @has_begun { @window.is_empty() and @ticks_left == minute }
  claim if @scene.is_free_play() { @ticks_left == minute }
  // The shop is open if it has to be, and opens early only with something to show.
  claim if is_complete(@scene, @window) { @phase is :open }
  claim if @ticks_left == 0 { @phase is :open | :thrown(_) }
  claim if @phase is :open { @ticks_left == 0 or not @window.is_empty() }
  // A throw can hit the furniture and the figures that are there now, and none that was taken back.
  claim if @phase is :thrown(_) { identical(@solids, obstacles(@scene, @window)) }
  // Each figure's touches were measured against what came before it, and it may stay among that.
  claim all_belong(@scene, @window)
  // Nobody joined a window that was already complete.
  claim every i in 0..@window.size { not is_complete(@scene, @window[..i]) }

fn obstacles(scene: Scene, window: [Placed]) -> List<Solid> {
  room.solids(scene.props(), window.map(placed => placed.figure))
}

fn is_among(name: Name, window: [Placed]) -> Bool { window.any(placed => placed.name == name) }

pub spec fn has_no_namesakes(window: [Placed]) -> Bool {
  every later in 0..window.size {
    every earlier in 0..later { window[earlier].name != window[later].name }
  }
}

pub spec fn all_belong(scene: Scene, window: [Placed]) -> Bool {
  every i, placed in window { belongs(placed, obstacles(scene, window[..i])) }
}

spec fn belongs(placed: Placed, solids: [Solid]) -> Bool {
  identical(placed, Placed(placed.name, placed.figure, solids)) and may_stay(placed.figure, solids)
}

fn is_complete(scene: Scene, window: [Placed]) -> Bool {
  roles = scene.roles()
  not scene.is_free_play() and casting.filled(review.cast(roles, window)) == roles.size
}

pub fn Round.fresh(take scene: Scene) -> Round {
  claim result.seconds_left() == 60 and not result.has_begun and identical(result.scene, scene)

  Round { scene }
}

// Empties the window, and gives it a fresh minute.
pub fn Round.start_over(edit self) {
  claim @window.is_empty() and @seconds_left() == 60 and identical(@scene, old @scene)

  self = Round.fresh(@scene)
}

pub fn Round.seconds_left(self) -> Int { @ticks_left.ceil_div(ticks_per_second) }

pub fn Round.can_grab(self) -> Bool { @phase is :ready | :holding(_) and @window.size < stock }

pub fn Round.can_take_back(self) -> Bool {
  @phase is :ready | :holding(_) and not @window.is_empty()
}

// The mannequin that's waiting, held or on its way.
pub fn Round.current(self) -> Figure? {
  match @phase {
    :ready if @can_grab() => hold.waiting(@facing)
    :holding(held) => held.figure
    :thrown(thrown) => thrown.figure
    else => none
  }
}

// Who that is.
pub fn Round.current_name(self) -> Name? {
  // The one that waits is the first in the shop's order that isn't in the window.
  claim if @phase is :ready {
    every name: Name {
      (result == name)
        == (not is_among(name, @window) and every earlier: Name {
          if Int(earlier) < Int(name) { is_among(earlier, @window) }
        })
    }
  }

  if @phase is :holding(_) | :thrown(_) { return @in_hand }
  Name.all.first_where(name => not is_among(name, @window))
}

pub fn Round.landing(self) -> Name? {
  if @phase is :thrown(_) { @in_hand } else { none }
}

// Nothing that the player does winds the clock, or disturbs a mannequin that has been thrown. Only
// taking hold of one starts the clock. No such move changes the furniture or the request either, or
// renames the mannequin that's being picked up, held or thrown.
spec fn takes_no_time(before: Round, after: Round) -> Bool {
  after.ticks_left == before.ticks_left
    and identical(after.scene, before.scene)
    and (if before.has_begun { after.has_begun })
    and after.is_running == (before.is_running or after.phase is :holding(_))
    and (if after.phase is :holding(_) | :thrown(_) {
      after.current_name() == before.current_name()
    })
    and (if before.phase is :thrown(_) | :open { identical(after, before) })
}

// Picks up the next mannequin, or changes the grip on it.
pub fn Round.grab(edit self, part: Part) {
  claim identical(@window, old @window) and takes_no_time(old self, self)
  claim if old @can_grab() {
    @phase is :holding(held) and held.grip == part
  } else {
    identical(self, old self)
  }

  if not @can_grab() { return }
  @in_hand = @current_name() else panic("with fewer than eight in the window, a name is free")
  @phase = :holding(Hold(@current() else return, part))
  @picked = none
  @has_begun = true
  @is_running = true
}

pub fn Round.put_down(edit self) {
  claim identical(@window, old @window) and takes_no_time(old self, self)
  claim if old @phase is :holding(_) { @phase is :ready } else { identical(self, old self) }

  if @phase is :holding(_) { @phase = :ready }
}

pub fn Round.turn_around(edit self) {
  claim identical(@window, old @window) and takes_no_time(old self, self)
  claim (@facing != old @facing) == old @can_grab() and @can_grab() == old @can_grab()

  if not @can_grab() { return }
  @facing = if @facing == :left { :right } else { :left }
  if @phase is :holding(held) { @phase = :holding(Hold(hold.waiting(@facing), held.grip)) }
}

pub fn Round.throw_at(edit self, target: Point) {
  claim identical(@window, old @window) and takes_no_time(old self, self)

  // It leaves the hand as it hung, with all of its two seconds to come.
  claim if old @phase is :holding(held) {
    @phase is :thrown(thrown)
      and thrown.landed_for is none
      and identical(thrown.figure, held.figure)
  }

  :holding(held) = @phase else return
  @solids = obstacles(@scene, @window)
  @phase = :thrown(held.throw_at(target))

  // The tips say when to turn a mannequin around, so each one has to start out the same way.
  @facing = :left
}

// It takes something to show, and nothing still in the air.
pub fn Round.can_open(self) -> Bool { @phase is :ready | :holding(_) and not @window.is_empty() }

pub fn Round.open_early(edit self) {
  claim identical(@window, old @window) and takes_no_time(old self, self)
  claim if old @can_open() { @phase is :open } else { identical(self, old self) }

  if not @can_open() { return }
  @phase = :open
  @picked = none
}

pub fn Round.can_arrange(self) -> Bool {
  @scene.is_free_play() and @phase is :ready and @window.is_empty()
}

pub fn Round.arrange(edit self, furniture: Arrangement) {
  claim identical(self, Round { ..old self, scene: @scene })
  claim if old @can_arrange() { identical(@scene, Scene.sunday(furniture)) }

  // Furniture never changes under a figure, around one that's held or landing, or on a weekday.
  claim if not identical(@scene, old @scene) {
    @window.is_empty() and @phase is :ready and old @scene is :weekly(:after_hours, _)
  }

  if @can_arrange() { @scene = Scene.sunday(furniture) }
}

// Moves on by one tick, and returns how hard the thrown mannequin was knocked.
pub fn Round.tick(edit self) -> ignorable F64 {
  // Nothing that's thrown later moves a figure in the window, or changes what it's touching.
  claim @window.size >= old @window.size
  claim every i, placed in old @window { identical(@window[i], placed) }

  // A locked figure keeps its posture while it topples, and as it joins the window.
  claim if old @phase is :thrown(before) and before.is_locked() {
    (if @phase is :thrown(after) { identical(after.figure.posture, before.figure.posture) })
      and every placed in @window[old @window.size..] {
        identical(placed.figure.posture, before.figure.posture)
      }
  }

  // A flight moves on by exactly one tick, and ends only when it's at rest or out of time.
  claim if old @phase is :thrown(before) {
    next = before.ticked(old @solids)
    if next.is_over() {
      @phase is :ready | :open
    } else {
      @phase is :thrown(after) and identical(after, next)
    }
  }

  // Only a locked figure joins the window, exactly as it stopped.
  claim if @window.size > old @window.size {
    old @phase is :thrown(before)
      and before.ticked(old @solids).is_locked()
      and @window.size == old @window.size + 1
      and identical(@window[old @window.size].figure, before.ticked(old @solids).figure)
  }

  // It joins as soon as it's at rest, unless it's outside the window, stuck or held up by nothing.
  claim if old @phase is :thrown(before) {
    next = before.ticked(old @solids)
    (@window.size > old @window.size)
      == (next.is_at_rest()
        and room.glass_left <= next.figure.position.x < room.glass_right
        and room.is_clear(next.figure, old @solids)
        and flight.is_held_up(next.figure, old @solids))
  }

  // A mannequin keeps its name from the hand to the window.
  claim if @phase is :holding(_) | :thrown(_) { @current_name() == old @current_name() }
  claim every placed in @window[old @window.size..] { old @current_name() == placed.name }

  // A pick lasts until a throw ends or the shop opens.
  claim if @phase is :open or (old @phase is :thrown(_) and @phase is not :thrown(_)) {
    @picked is none
  } else {
    @picked == old @picked
  }

  // No tick starts or stops the clock, or moves the furniture.
  claim @is_running == old @is_running
  claim identical(@scene, old @scene)

  // The minute runs from a visit's first grab, and the shop opens at its end, once any throw has
  // landed.
  claim if old @phase is not :open and old @is_running and not @scene.is_free_play() {
    @ticks_left == max(old @ticks_left - 1, 0)
      and (if @ticks_left == 0 { @phase is :open | :thrown(_) })
  } else {
    @ticks_left == old @ticks_left
  }

  // Until then, it opens by itself only as a throw ends with every role filled.
  claim if old @phase is not :open and @ticks_left > 0 {
    (@phase is :open)
      == (old @phase is :thrown(_)
        and @phase is not :thrown(_)
        and not @scene.is_free_play()
        and every player in review.cast(@scene.roles(), @window) { player is not none })
  }

  claim if old @phase is :open { identical(self, old self) }

  if @phase is :open or not @is_running { return 0.0 }
  if @ticks_left > 0 and not @scene.is_free_play() { @ticks_left -= 1 }

  var knock = 0.0
  if edit @phase is :holding(held) { held.tick() }
  if edit @phase is :thrown(thrown) { knock = thrown.tick(@solids) }
  if @phase is :thrown(thrown) and thrown.is_over() {
    @settle(if thrown.is_at_rest() { copy thrown.figure } else { none })
  }

  // A throw that beat the clock is allowed to land.
  if @ticks_left == 0 and @phase is not :thrown(_) {
    @phase = :open
    @picked = none
  }

  knock
}

// A thrown figure and a saved one pass this same test, so whatever is placed can come back. A
// thrown one can be stuck only if it left the hand tangled in a limb that reached into the
// stockroom.
fn may_stay(landed: Figure, solids: [Solid]) -> Bool {
  room.glass_left <= landed.position.x < room.glass_right
    and room.is_clear(landed, solids)
    and flight.is_held_up(landed, solids)
}

// `stopped` is none if the mannequin never kept still.
fn Round.settle(edit self, stopped: Figure?) {
  require @phase is :thrown(_)

  @picked = none
  @missed = @in_hand
  if stopped is some(landed) and may_stay(landed, @solids) {
    @window.push(Placed(@in_hand, landed, @solids))
    @missed = none
  }

  @phase = if @ticks_left == 0 or is_complete(@scene, @window) { :open } else { :ready }
}
