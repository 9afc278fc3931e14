import json
import ./geometry { point }
import ./poses { Pose }
import ./throwing { brought_back, crowded_sunday, launch, toss }

fn pass(edit round: Round, seconds: Int) {
  for _ in 0..seconds * ticks_per_second { round.tick() }
}

test "the shop opens a minute after the first grab, even if a mannequin is still held" {
  var round = Round(:tea)
  pass(edit round, 5)
  expect round.seconds_left() == 60
  round.grab(:head)
  pass(edit round, 59)
  expect round.seconds_left() == 1 and round.phase is :holding(_)
  pass(edit round, 1)
  expect round.phase is :open and round.window.is_empty()
}

test "a throw in the last second still lands and counts" {
  var round = Round { ..Round(:tea), has_begun: true, ticks_left: 2 * ticks_per_second + 1 }
  toss(edit round, :head, :left, 600, 440)
  expect round.phase is :open and round.window.size == 1
}

test "nothing interrupts a throw" {
  var round = Round(:tea)
  toss(edit round, :head, :left, 600, 440)
  round.grab(:head)
  round.throw_at(point(400.0, 400.0))
  before = copy round
  round.grab(:near_foot)
  round.throw_at(point(800.0, 200.0))
  round.turn_around()
  round.put_down()
  round.take_back()
  round.open_early()
  expect round == before
}

test "turning one mannequin around doesn't turn the next" {
  var round = Round(:tea)
  toss(edit round, :head, :right, 400, 440)
  expect round.window[0].figure.facing == :right and round.current()?.facing == :left
}

test "the stock runs out, until one is taken back" {
  var round = crowded_sunday()
  expect round.window.size == stock and not round.can_grab() and round.seconds_left() == 60
  round.take_back()
  expect round.can_grab()
}

test "a mannequin that ends up in the stockroom goes back into stock" {
  var round = Round(:tea)
  round.grab(:head)
  round.throw_at(point(400.0, 400.0))
  round.settle(hold.waiting(:left))
  expect round.missed == :margot and round.window.is_empty() and round.can_grab()
}

test "so does one that never came loose from something" {
  var round = Round(:tea)
  round.grab(:head)
  round.throw_at(point(400.0, 400.0))

  // The table's top passes through its thighs.
  round.settle(Figure { position: point(770.0, 410.0) })
  expect round.missed == :margot and round.window.is_empty() and round.can_grab()
}

// About 1 throw in 26,000 ends like this. If it were placed, a reload would drop its whole window.
test "so does one that kept still, but is an instant from sliding off its perch" {
  bends = [
    0.0, -25.0, -40.0, 15.171, 73.060, -8.025, -44.963, 46.871, -47.867, 87.976, 87.255, -3.043,
    -25.0, 144.392, 54.413,
  ]
  posture = body.Posture.of(Part.all.map(part => (part, bends[Int(part)])))
  var round = Round(:after_hours)
  round.grab(:head)
  round.throw_at(point(400.0, 400.0))
  perched = Figure { position: point(729.3076, 380.7228), tilt: -72.3092, posture }
  expect room.is_clear(perched, round.solids)
    and not Placed(:margot, perched, round.solids).touches.is_empty()
  round.settle(perched)
  expect round.missed == :margot and round.window.is_empty() and round.can_grab()
}

test "so does one that's still moving four seconds after the lock" {
  var round = Round(:tea)
  round.grab(:head)
  round.throw_at(point(400.0, 400.0))
  round.phase = :thrown(flight.falling_after(6 * ticks_per_second - 2))
  round.tick()
  expect round.phase is :thrown(_)
  round.tick()
  expect round.missed == :margot and round.window.is_empty() and round.can_grab()
}

// A throw for each of a window's roles, in their order.
pub fn solution(display: Display) -> List<(Part, Facing, F64, F64)> {
  match display {
    :tea => [(:head, :left, 610, 440), (:near_hand, :left, 330, 440)]
    :friends => [(:head, :left, 520, 310), (:head, :left, 400, 310), (:near_hand, :left, 340, 310)]
    :decorating => [(:head, :left, 790, 310), (:head, :left, 360, 310), (:hips, :left, 310, 440)]
    :proposal => [(:head, :left, 760, 310), (:head, :right, 420, 310), (:head, :left, 580, 310)]
    :spa => [
      (:near_hand, :right, 440, 310), (:head, :right, 550, 310),
      (:head, :left, 560, 440), (:near_hand, :left, 480, 310),
    ]
    :circus => [
      (:head, :left, 670, 440), (:head, :left, 770, 310),
      (:head, :left, 630, 310), (:head, :right, 285, 470), (:near_hand, :left, 340, 440),
    ]
    :after_hours => []
  }
}

test "every request can be met with no figure to spare, which opens the shop" {
  display = each(Display.all.filter(it => not it.is_free_play()))
  var round = Round(display)
  for (grip, facing, x, y) in solution(display) {
    expect round.phase is :ready
    toss(edit round, grip, facing, x, y)
  }

  expect round.phase is :open and round.seconds_left() > 30
  expect round.window.size == display.roles().size
}

// A throw that does what the pose's tip says.
table following_tip(pose: Pose) -> (Display, Part, Facing, F64) {
  :headstand  => (:circus, :near_foot, :left, 495)
  :lap        => (:tea, :head, :left, 620)
  :waving     => (:tea, :near_hand, :left, 330)
  :leaning    => (:tea, :head, :left, 490)
  :kicking    => (:spa, :near_foot, :right, 350)
  :kneeling   => (:proposal, :head, :right, 520)
  :bowing     => (:tea, :head, :right, 610)
  :sitting    => (:tea, :head, :left, 610)
  :lounging   => (:spa, :hips, :right, 520)
  :draped     => (:spa, :head, :right, 780)
  :fainted    => (:tea, :hips, :left, 350)
  :picnicking => (:tea, :head, :left, 510)
  :crawling   => (:tea, :head, :right, 320)
  :face_down  => (:tea, :head, :right, 400)
}

test "every pose can be struck by following its tip" {
  pose = each(Pose.all)
  (display, grip, facing, x) = following_tip(pose)
  var round = Round(display)
  if pose is :lap | :leaning { toss(edit round, :head, :left, 610, 440) }
  toss(edit round, grip, facing, x, 440)
  expect round.window.last() is some(placed) and poses.recognize(placed).has(pose)
}

fn with_hostess() -> Round {
  var round = Round(:tea)
  toss(edit round, :head, :left, 610, 440)
  round
}

test "a round that comes back waits for a grab, and can be taken apart meanwhile" {
  left = with_hostess()
  var back = brought_back(left) else panic("it was dropped")
  expect back.window == left.window
  back.take_back()
  pass(edit back, 2)
  expect back.window.is_empty() and back.has_begun and back.ticks_left == left.ticks_left
  back.grab(:head)
  pass(edit back, 2)
  expect back.seconds_left() == left.seconds_left() - 2
}

test "a shop that was only waiting for a throw to land is open when it comes back" {
  var left = Round { ..with_hostess(), ticks_left: 2 }
  launch(edit left, :near_hand, :left, 1, point(380.0, 440.0))
  left.tick()
  expect left.phase is :thrown(_)
  expect brought_back(left) is some(back) and back.phase is :open and back.window == left.window
}

test "a figure can't come back where no throw could have left it" {
  var round = Round(:tea)
  toss(edit round, :hips, :left, 350, 440)
  var kept = round.kept()
  expect Round.restore(Scene.usual(:tea), kept) is not none

  (x, y, tilt) = each(
    (0.0, -2.0, 0.0),  // It hovers within touching distance.
    (0.0, -200.0, 0.0),
    (0.0, 6.0, 0.0),
    (0.0, 2000.0, 0.0),
    (-250.0, 0.0, 0.0),
    (2000.0, 0.0, 0.0),
    (0.0, -1e300, 0.0),
    (0.0, 1e300, 0.0),
    (0.0, 0.0, 360e15),
  )
  kept.figures[0].position += point(x, y)
  kept.figures[0].tilt += tilt
  expect Round.restore(Scene.usual(:tea), kept) is none
}

test "nor in the middle of toppling, though it's on the floor" {
  var toppling = Figure { position: point(400.0, 0.0), tilt: 30.0 }
  lowest = toppling.limbs().map(it => max(it.rod.from.y, it.rod.to.y) + it.rod.radius).max()
  toppling.position.y = room.floor_y - (lowest else panic("it has no limbs"))
  expect Placed(:margot, toppling, [room.floor]).touches.any(it => it.is_beneath)
  expect Round.restore(Scene.usual(:tea), Kept { ..with_hostess().kept(), figures: [toppling] })
    is none
}

test "nor inside another, or without what it sat on" {
  kept = with_hostess().kept()
  twice = Kept { ..kept, figures: kept.figures + kept.figures, names: [Name.margot, :hugo] }
  expect Round.restore(Scene.usual(:tea), twice) is none
  expect Round.restore(Scene.usual(:proposal), kept) is none
}

// A figure that's flat on its back on Monday's floor, and then moved by this much.
fn shifted(x: F64, y: F64, tilt: F64) -> Round? {
  lying = Figure { position: point(400.0 + x, 489.0 + y), tilt: 88.5 + tilt }
  Round.restore(Scene.usual(:tea), Kept {
    figures: [lying],
    ticks_left: 1,
    has_begun: true,
    is_open: false,
  })
}

expect shifted(0.0, 0.0, 0.0) is not none

test "however a saved figure is shifted, it comes back only in the window, and on something" (
  x: F64,
  y: F64,
  tilt: F64,
) {
  for tried in [shifted(x, y, tilt), shifted(x, 0.0, 0.0), shifted(0.0, y, 0.0)] {
    back = tried else continue
    hips = back.window[0].figure.position
    expect room.glass_left <= hips.x < room.glass_right and 0.0 < hips.y < room.floor_y
    expect back.window[0].touches.any(it => it.is_beneath)
  }
}

test "eight figures come back, and a ninth doesn't" {
  round = crowded_sunday()
  expect round.window.size == stock and brought_back(round)?.window == round.window

  solids = obstacles(round.scene, round.window)
  ninth = hold.landing(hold.steadied(:head, :left), point(330.0, 300.0), solids)
  expect may_stay(ninth, solids)
  var kept = round.kept()
  kept.figures.push(ninth)
  kept.names = each(none, some(Name.all + [Name.margot]))
  expect Round.restore(Scene.usual(:after_hours), kept) is none
}

fn names_restored(saved: List<Name>?) -> List<Name>? {
  var sunday = Round(:after_hours)
  toss(edit sunday, :head, :left, 360, 440)
  toss(edit sunday, :head, :left, 800, 300)
  Round.restore(sunday.scene, Kept { ..sunday.kept(), names: saved })?.window.map(it => it.name)
}

test "figures come back with their saved names, unless one is shared, missing or spare" {
  expect names_restored([Name.basil, :margot]) == [Name.basil, :margot]
  expect names_restored(none) == [Name.margot, :hugo]
  broken: List<List<Name>> = [[:hugo, :hugo], [], [:hugo], [:hugo, :odette, :felix]]
  for saved in broken { expect names_restored(saved) is none }
}

test "a clock or a shop door that can't be right is refused" {
  (seated, fresh) = (with_hostess().kept(), Round(:tea).kept())
  var complete = with_hostess()
  toss(edit complete, :near_hand, :left, 380, 440)
  expect [seated, fresh, complete.kept()].all(
    it => Round.restore(Scene.usual(:tea), it) is not none
  )

  for broken in [
    Kept { ..seated, ticks_left: minute + 1 },
    Kept { ..seated, ticks_left: -1 },
    Kept { ..seated, ticks_left: 0 },
    Kept { ..seated, ticks_left: minute, has_begun: false },
    Kept { ..fresh, ticks_left: 1 },
    Kept { ..fresh, has_begun: true, is_open: true },
    Kept { ..complete.kept(), is_open: false },
  ] {
    expect Round.restore(Scene.usual(:tea), broken) is none
  }

  expect Round.restore(Scene.usual(:after_hours), Kept { ..fresh, has_begun: true, ticks_left: 1 })
    is none
}

test "a joint past its limit can't even be read" {
  posture = `{"bends":[0,0,0,0,0,0,0,0,0,0,KNEE,0,0,0,0]}`
  expect json.try_decode<body.Posture>(posture.replace("KNEE", "145"))?.bend(:near_shin) == 145.0
  expect json.try_decode<body.Posture>(posture.replace("KNEE", each("145.1", "-0.1"))) is none
}

test "furniture is arranged only on an empty, unfinished Sunday, with nobody held or landing" {
  var chair_only = Arrangement.usual(:tea)
  chair_only.remove(:tea_table)
  var monday = Round(:tea), sunday = Round(:after_hours)
  monday.arrange(chair_only)
  expect monday == Round(:tea)

  sunday.grab(:head)
  expect not sunday.can_arrange()
  sunday.put_down()
  sunday.arrange(chair_only)
  launch(edit sunday, :head, :left, 2 * ticks_per_second, point(610.0, 440.0))
  while sunday.window.is_empty() {
    sunday.arrange(Arrangement.usual(:spa))
    sunday.tick()
  }

  expect poses.recognize(sunday.window[0]) == [:sitting] and not sunday.can_arrange()
  expect sunday.scene.furniture() == chair_only and brought_back(sunday)?.window == sunday.window
  sunday.take_back()
  expect sunday.can_arrange()
}
