import ../physics/linear { zeros }
import ./body { Posture }
import ./room { Prop, floor_y }

fn dropped(height: F64, tilt: F64) -> Flight {
  posture = Posture.of([(:near_thigh, 40.0), (:near_shin, 30.0)])
  Flight(Figure { position: point(500.0, floor_y - height), tilt, posture }, zeros, posture)
}

pub fn falling_after(ticks: Int) -> Flight { Flight { ..dropped(300.0, 0.0), landed_for: ticks } }

test "the joints are loose for two seconds after the first contact, and no longer" {
  solids = room.solids([], [])
  var flight = dropped(189.5, 0.0), fall = 0
  while flight.tick(solids) == 0.0 { fall += 1 }

  // At 800 cm/s², a meter's fall takes half a second.
  expect 88 <= fall <= 90

  on_landing = flight.figure.posture
  for _ in 0..360 {
    expect not flight.is_locked()
    flight.tick(solids)
  }

  expect flight.is_locked() and flight.figure.posture != on_landing
}

test "a figure that locks in the air falls to the floor in the same posture" {
  solids = room.solids([], [])
  start = Flight { ..dropped(300.0, 50.0), landed_for: ticks_to_lock }
  var flight = copy start
  while not flight.is_at_rest() { flight.tick(solids) }
  expect flight.figure.posture == start.figure.posture
  expect floor_y - 40.0 < flight.figure.position.y < floor_y
}

test "furniture holds a figure up" {
  solids = room.solids([Prop { kind: :chaise, x: 500 }], [])
  var flight = dropped(250.0, 90.0)
  while not flight.is_at_rest() { flight.tick(solids) }
  expect flight.figure.position.y < floor_y - 50.0
  expect room.contacts(flight.figure.limbs(), solids, -1.0).is_empty()
}

test "a figure that's too fast for the physics to catch stops short of the floor" {
  solids = room.solids([], [])
  var flight = dropped(100.0, 0.0)
  flight.speeds[down] = 30.0 / tick_seconds
  flight.tick(solids)
  expect flight.figure == dropped(100.0, 0.0).figure

  // It then falls the rest of the way.
  for _ in 0..ticks_per_second { flight.tick(solids) }
  expect flight.landed_for is not none
}

test "a figure that starts inside something is eased out" {
  solids = room.solids([], [])
  var flight = dropped(70.0, 0.0)
  expect not room.is_clear(flight.figure, solids)
  while not flight.is_at_rest() { flight.tick(solids) }
  expect room.contacts(flight.figure.limbs(), solids, -1.0).is_empty()
}

test "the brake on rocking doesn't slow a figure that falls late" {
  var flight = Flight { ..dropped(400.0, 50.0), landed_for: ticks_to_steady }
  flight.speeds[turn(:hips)] = 0.5
  start = flight.figure.center_of_mass().y
  for _ in 0..ticks_per_second / 2 { flight.tick([]) }
  expect (flight.figure.center_of_mass().y - start).is_near(100.0, 5.0)
}
