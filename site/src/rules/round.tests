import ./geometry { point }
import ./throwing { brought_back, crowded_sunday, launch, pass, toss, usual_round }

test "the shop opens a minute after the first grab, even if a mannequin is still held" {
  var round = usual_round(:tea)
  pass(edit round, 5)
  expect round.seconds_left() == 60
  round.grab(:head)
  pass(edit round, 59)
  expect round.seconds_left() == 1 and round.phase is :holding(_)
  pass(edit round, 1)
  expect round.phase is :open and round.window.is_empty()
}

test "a throw in the last second still lands and counts" {
  var round = Round { ..usual_round(:tea), has_begun: true, ticks_left: 2 * ticks_per_second + 1 }
  toss(edit round, :head, :left, 600, 440)
  expect round.phase is :open and round.window.size == 1
}

test "nothing interrupts a throw" {
  var round = usual_round(:tea)
  toss(edit round, :head, :left, 600, 440)
  round.grab(:head)
  round.throw_at(point(400.0, 400.0))
  before = copy round
  round.grab(:near_foot)
  round.throw_at(point(800.0, 200.0))
  round.turn_around()
  round.put_down()
  round.take_back()
  round.open_early()
  expect round == before
}

test "turning one mannequin around doesn't turn the next" {
  var round = usual_round(:tea)
  toss(edit round, :head, :right, 400, 440)
  expect round.window[0].figure.facing == :right and round.current()?.facing == :left
}

test "the stock runs out, until one is taken back" {
  var round = crowded_sunday()
  expect round.window.size == stock and not round.can_grab() and round.seconds_left() == 60
  round.take_back()
  expect round.can_grab()
}

test "a mannequin that ends up in the stockroom goes back into stock" {
  var round = usual_round(:tea)
  round.grab(:head)
  round.throw_at(point(400.0, 400.0))
  round.settle(hold.waiting(:left))
  expect round.missed == :margot and round.window.is_empty() and round.can_grab()
}

test "a mannequin that never came loose from something goes back into stock" {
  var round = usual_round(:tea)
  round.grab(:head)
  round.throw_at(point(400.0, 400.0))

  // The table's top passes through its thighs.
  round.settle(Figure { position: point(770.0, 410.0) })
  expect round.missed == :margot and round.window.is_empty() and round.can_grab()
}

// About 1 throw in 26,000 ends like this. If it were placed, a reload would drop its whole window.
test "a mannequin that kept still, but is about to slide off its perch, goes back into stock" {
  bends = [
    0.0, -25.0, -40.0, 15.171, 73.060, -8.025, -44.963, 46.871, -47.867, 87.976, 87.255, -3.043,
    -25.0, 144.392, 54.413,
  ]
  posture = body.Posture.of(Part.all.map(part => (part, bends[Int(part)])))
  var round = usual_round(:after_hours)
  round.grab(:head)
  round.throw_at(point(400.0, 400.0))
  perched = Figure { position: point(729.3076, 380.7228), tilt: -72.3092, posture }
  expect room.is_clear(perched, round.solids)
    and not Placed(:margot, perched, round.solids).touches.is_empty()
  round.settle(perched)
  expect round.missed == :margot and round.window.is_empty() and round.can_grab()
}

test "a mannequin that's still moving four seconds after the lock goes back into stock" {
  var round = usual_round(:tea)
  round.grab(:head)
  round.throw_at(point(400.0, 400.0))
  round.phase = :thrown(flight.falling_after(6 * ticks_per_second - 2))
  round.tick()
  expect round.phase is :thrown(_)
  round.tick()
  expect round.missed == :margot and round.window.is_empty() and round.can_grab()
}

test "furniture is arranged only on an empty, unfinished Sunday, with nobody held or landing" {
  var chair_only = Arrangement.usual(:tea)
  chair_only.remove(:tea_table)
  var monday = usual_round(:tea), sunday = usual_round(:after_hours)
  monday.arrange(chair_only)
  expect monday == usual_round(:tea)

  sunday.grab(:head)
  expect not sunday.can_arrange()
  sunday.put_down()
  sunday.arrange(chair_only)
  launch(edit sunday, :head, :left, 2 * ticks_per_second, point(610.0, 440.0))
  while sunday.window.is_empty() {
    sunday.arrange(Arrangement.usual(:spa))
    sunday.tick()
  }

  expect poses.recognize(sunday.window[0]) == [:sitting] and not sunday.can_arrange()
  expect sunday.scene.furniture() == chair_only and brought_back(sunday)?.window == sunday.window
  sunday.take_back()
  expect sunday.can_arrange()
}
