// Whole throws into the week's real windows, among the figures that are already there.
import ../physics/motion { ticks_per_second }
import ./body { Part }
import ./displays { Display }
import ./figure { Facing, Figure }
import ./flight { Flight }
import ./geometry { point, sampled_gap }
import ./measures { Placed }
import ./poses { Pose }
import ./review
import ./room { Solid, floor_y, glass_left, glass_right }
import ./round { Round }
import ./throwing { Throw, brought_back, launch, usual_round }

// Plays a throw to its end, and returns the flight as it was a tick before that.
fn land(edit game: Round, grip: Part, facing: Facing, ticks_held: Int, x: Int, y: Int) -> Flight {
  launch(edit game, grip, facing, ticks_held, point(F64(x), F64(y)))
  loop {
    :thrown(thrown) = copy game.phase else panic("nothing was thrown")
    game.tick()
    if game.phase is not :thrown(_) { return thrown }
  }
}

// This doesn't use `room.is_clear`, so that it would notice a mistake there.
fn deepest_overlap(landed: Figure, solids: [Solid]) -> F64 {
  var deepest = -1000.0
  for limb in landed.limbs() {
    for solid in solids {
      // No limb reaches this far from its middle.
      if solid.rod.distance(limb.rod.middle()) > 40.0 { continue }
      deepest = max(deepest, -sampled_gap(limb.rod, solid.rod))
    }
  }

  deepest
}

// The latest figure, and what it landed among.
fn latest(game: Round) -> (Placed, List<Solid>) {
  last = game.window.size - 1
  earlier = game.window[..last].map(placed => placed.figure)
  (game.window[last], room.solids(game.scene.props(), earlier))
}

fn latest_overlap(game: Round) -> F64 {
  (placed, solids) = latest(game)
  deepest_overlap(placed.figure, solids)
}

test "a foot that lands hard on an earlier figure's shin doesn't go through it" {
  var game = usual_round(:friends)
  _ = land(edit game, :hips, :left, 360, 660, 450)
  _ = land(edit game, :far_thigh, :right, 88, 580, 470)
  expect game.window.size == 2 and latest_overlap(game).abs() < 0.5
}

test "an arm that lands hard on furniture doesn't go through it" {
  (display, grip, ticks_held, x, y) = each(
    (Display.proposal, Part.near_shin, 360, 590, 230),
    (Display.decorating, Part.far_hand, 17, 440, 130),
  )
  var game = usual_round(display)
  _ = land(edit game, grip, :left, ticks_held, x, y)
  expect latest_overlap(game).abs() < 0.5
}

// The wait for a figure to keep still ends six seconds after its first contact.
fn beat_the_limit(last: Flight) -> Bool {
  last.landed_for is some(ticks) and ticks + 1 < 6 * ticks_per_second
}

// Lets the only figure's flight run on for a second after it was fixed in place.
fn expect_stopped(game: Round, take last: Flight) {
  solids = room.solids(game.scene.props(), [])
  fixed = game.window[0].figure
  for _ in 0..ticks_per_second {
    last.tick(solids)
    expect (last.figure.position - fixed.position).length() < 1.0
    expect last.figure.tilt.is_near(fixed.tilt, 2.0)
  }
}

test "a figure that rocks on its hips really stops, within four seconds of the lock" {
  var game = usual_round(:proposal)
  last = land(edit game, :near_hand, :right, 360, 710, 170)
  expect beat_the_limit(last)
  expect_stopped(game, last)
}

test "a figure that tips slowly off the moon, and then off the chair, isn't frozen as it falls" {
  var game = usual_round(:circus)
  last = land(edit game, :far_shin, :left, 360, 559, 198)
  expect last.landed_for == 6 * ticks_per_second - 1
  expect game.phase is :ready and game.missed == :margot and game.window.is_empty()
}

test "a figure that's propped on one hand isn't sitting on the floor" {
  var game = usual_round(:tea)
  _ = land(edit game, :near_foot, :right, 360, 640, 180)
  placed = game.window[0]
  expect placed.measure(:hip_height) <= 19
  expect poses.judge(Pose.picnicking.conditions(placed), placed) is :near_miss(missing)
    and missing.wish == "hips on the floor"
}

test "a wave or a kick counts, even if the other hand or foot is higher" {
  (pose, display, grip, facing, ticks_held, x, y) = each(
    (Pose.waving, Display.tea, Part.far_hand, Facing.right, 18, 430, 480),
    (Pose.kicking, Display.spa, Part.far_forearm, Facing.left, 180, 360, 160),
  )
  var game = usual_round(display)
  _ = land(edit game, grip, facing, ticks_held, x, y)
  expect poses.recognize(game.window[0]).has(pose)
}

test "a figure that a later one lands against isn't told that it touches no friend" {
  var game = usual_round(:friends)
  _ = land(edit game, :chest, :left, 360, 440, 240)
  _ = land(edit game, :near_hand, :left, 360, 550, 250)
  with_later = Placed(:margot, game.window[0].figure, room.solids([], [game.window[1].figure]))
  expect poses.recognize(with_later).has(:leaning)
  expect review.standings(game.scene.roles(), game.window)[1] is :near_miss(0, missing)
    and missing.wish == "head, chest or arm on an earlier figure"
}

type Middle = Int where 300 <= it <= 840
type Scatter = Int where -80 <= it <= 80

test "each figure in a pile stops on something, and is at most 4 cm into anything" (
  display: Display,
  middle: Middle,
  throws: [(Throw<Scatter>, u8); 4],
) {
  set_time_limit(240s)
  var game = usual_round(display)
  for (it, ticks_held) in throws {
    if not game.can_grab() { break }
    last = land(edit game, it.grip, it.facing, ticks_held, middle + it.x, it.y)
    expect beat_the_limit(last)
    if game.missed is not none {
      // Being held up is asked of saved figures, and shouldn't cost a real one its place.
      among = room.solids(display.props(), game.window.map(placed => placed.figure))
      expect flight.is_held_up(last.figure, among) or not room.is_clear(last.figure, among)
      continue
    }

    (placed, solids) = latest(game)
    expect placed == Placed(placed.name, placed.figure, solids)
    hips = placed.figure.position
    expect glass_left <= hips.x < glass_right and hips.y < floor_y
    expect -1.0 <= latest_overlap(game) <= 4.0
  }

  expect brought_back(game)?.window == game.window
}
