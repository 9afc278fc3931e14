import ./figure { Figure }
import ./geometry { point }
import ./measures { Touch }

fn tilted(tilt: F64, touches: [Touch] = []) -> Placed {
  Placed { figure: Figure { position: point(500.0, 400.0), tilt }, touches }
}

test "a limit itself is allowed, and the next degree isn't" {
  upright = Condition("back upright", :at_most(:lean, 40))
  expect upright.is_met(tilted(40.4)) and not upright.is_met(tilted(40.6))
  expect upright.shortfall(tilted(40.6)) == "back upright (41° from upright, needs 40° or less)"

  flat = Condition("flat", :at_least(:lean, 70))
  expect flat.is_met(tilted(70.0)) and not flat.is_met(tilted(69.0))
  expect flat.shortfall(tilted(69.0)) == "flat (69° from upright, needs 70° or more)"

  slanted = Condition("slanted", :between(:lean, 10, 60))
  expect [9.0, 10.0, 60.0, 61.0].map(tilt => slanted.is_met(tilted(tilt)))
    == [false, true, true, false]
  expect slanted.shortfall(tilted(9.0)) == "slanted (9° from upright, needs 10 to 60°)"
}

test "one touch has to be both the right part and the right surface" {
  placed = tilted(0.0, touches: [
    Touch { part: :hips, owner: :floor },
    Touch { part: :head, owner: :prop(:chair) },
  ])
  expect is_touching(placed, :seat, :floor) and is_touching(placed, :upper_body, :furniture)
  expect not is_touching(placed, :seat, :prop(:chair))
  expect not is_touching(placed, :anywhere, :prop(:ladder))
  expect not is_touching(placed, :anywhere, :friend)
}
