// Saving a round, and what may come back.
import json
import ./geometry { point }
import ./throwing { brought_back, crowded_sunday, launch, pass, toss, usual_round }

fn with_hostess() -> Round {
  var round = usual_round(:tea)
  toss(edit round, :head, :left, 610, 440)
  round
}

test "a round that comes back waits for a grab, and can be taken apart meanwhile" {
  left = with_hostess()
  var back = brought_back(left) else panic("it was dropped")
  expect back.window == left.window
  back.take_back()
  pass(edit back, 2)
  expect back.window.is_empty() and back.has_begun and back.ticks_left == left.ticks_left
  back.grab(:head)
  pass(edit back, 2)
  expect back.seconds_left() == left.seconds_left() - 2
}

test "a shop that was only waiting for a throw to land is open when it comes back" {
  var left = Round { ..with_hostess(), ticks_left: 2 }
  launch(edit left, :near_hand, :left, 1, point(380.0, 440.0))
  left.tick()
  expect left.phase is :thrown(_)
  expect brought_back(left) is some(back) and back.phase is :open and back.window == left.window
}

test "a figure can't come back where no throw could have left it" {
  var round = usual_round(:tea)
  toss(edit round, :hips, :left, 350, 440)
  var kept = round.kept()
  expect Round.restore(Scene.usual(:tea), kept) is not none

  (x, y, tilt) = each(
    (0.0, -2.0, 0.0),  // It hovers within touching distance.
    (0.0, -200.0, 0.0),
    (0.0, 6.0, 0.0),
    (0.0, 2000.0, 0.0),
    (-250.0, 0.0, 0.0),
    (2000.0, 0.0, 0.0),
    (0.0, -1e300, 0.0),
    (0.0, 1e300, 0.0),
    (0.0, 0.0, 360e15),
  )
  kept.figures[0].position += point(x, y)
  kept.figures[0].tilt += tilt
  expect Round.restore(Scene.usual(:tea), kept) is none
}

test "a saved figure can't come back in the middle of toppling, though it's on the floor" {
  var toppling = Figure { position: point(400.0, 0.0), tilt: 30.0 }
  lowest = toppling.limbs().map(it => max(it.rod.from.y, it.rod.to.y) + it.rod.radius).max()
  toppling.position.y = room.floor_y - (lowest else panic("it has no limbs"))
  expect Placed(:margot, toppling, [room.floor]).touches.any(it => it.is_beneath)
  expect Round.restore(Scene.usual(:tea), Kept { ..with_hostess().kept(), figures: [toppling] })
    is none
}

test "a saved figure can't come back inside another, or without what it sat on" {
  kept = with_hostess().kept()
  twice = Kept { ..kept, figures: kept.figures + kept.figures, names: [Name.margot, :hugo] }
  expect Round.restore(Scene.usual(:tea), twice) is none
  expect Round.restore(Scene.usual(:proposal), kept) is none
}

// A figure that's flat on its back on Monday's floor, and then moved by this much.
fn shifted(x: F64, y: F64, tilt: F64) -> Round? {
  lying = Figure { position: point(400.0 + x, 489.0 + y), tilt: 88.5 + tilt }
  Round.restore(Scene.usual(:tea), Kept {
    figures: [lying],
    ticks_left: 1,
    has_begun: true,
    is_open: false,
  })
}

expect shifted(0.0, 0.0, 0.0) is not none

test "however a saved figure is shifted, it comes back only in the window, and on something" (
  x: F64,
  y: F64,
  tilt: F64,
) {
  for tried in [shifted(x, y, tilt), shifted(x, 0.0, 0.0), shifted(0.0, y, 0.0)] {
    back = tried else continue
    hips = back.window[0].figure.position
    expect room.glass_left <= hips.x < room.glass_right and 0.0 < hips.y < room.floor_y
    expect back.window[0].touches.any(it => it.is_beneath)
  }
}

test "eight figures come back, and a ninth doesn't" {
  round = crowded_sunday()
  expect round.window.size == stock and brought_back(round)?.window == round.window

  solids = obstacles(round.scene, round.window)
  ninth = hold.landing(hold.steadied(:head, :left), point(330.0, 300.0), solids)
  expect may_stay(ninth, solids)
  var kept = round.kept()
  kept.figures.push(ninth)
  kept.names = each(none, some(Name.all + [Name.margot]))
  expect Round.restore(Scene.usual(:after_hours), kept) is none
}

fn names_restored(saved: List<Name>?) -> List<Name>? {
  var sunday = usual_round(:after_hours)
  toss(edit sunday, :head, :left, 360, 440)
  toss(edit sunday, :head, :left, 800, 300)
  Round.restore(sunday.scene, Kept { ..sunday.kept(), names: saved })?.window.map(it => it.name)
}

test "figures come back with their saved names, unless one is shared, missing or spare" {
  expect names_restored([Name.basil, :margot]) == [Name.basil, :margot]
  expect names_restored(none) == [Name.margot, :hugo]
  broken: List<List<Name>> = [[:hugo, :hugo], [], [:hugo], [:hugo, :odette, :felix]]
  for saved in broken { expect names_restored(saved) is none }
}

test "a saved window is refused if its clock, or whether its shop is open, can't be right" {
  (seated, fresh) = (with_hostess().kept(), usual_round(:tea).kept())
  var complete = with_hostess()
  toss(edit complete, :near_hand, :left, 380, 440)
  expect [seated, fresh, complete.kept()].all(
    it => Round.restore(Scene.usual(:tea), it) is not none
  )

  for broken in [
    Kept { ..seated, ticks_left: minute + 1 },
    Kept { ..seated, ticks_left: -1 },
    Kept { ..seated, ticks_left: 0 },
    Kept { ..seated, ticks_left: minute, has_begun: false },
    Kept { ..fresh, ticks_left: 1 },
    Kept { ..fresh, has_begun: true, is_open: true },
    Kept { ..complete.kept(), is_open: false },
  ] {
    expect Round.restore(Scene.usual(:tea), broken) is none
  }

  expect Round.restore(Scene.usual(:after_hours), Kept { ..fresh, has_begun: true, ticks_left: 1 })
    is none
}

test "a saved joint that's past its limit can't be read" {
  posture = `{"bends":[0,0,0,0,0,0,0,0,0,0,KNEE,0,0,0,0]}`
  expect json.try_decode<body.Posture>(posture.replace("KNEE", "145"))?.bend(:near_shin) == 145.0
  expect json.try_decode<body.Posture>(posture.replace("KNEE", each("145.1", "-0.1"))) is none
}
