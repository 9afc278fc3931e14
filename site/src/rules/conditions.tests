import ./figure { Figure }
import ./geometry { point }
import ./measures { Touch }

fn tilted(tilt: F64, touches: [Touch] = []) -> Placed {
  Placed { name: :margot, figure: Figure { position: point(500.0, 400.0), tilt }, touches }
}

test "a condition is met at its limit, and not at the next degree" {
  upright = Condition("back upright", :at_most(:lean, 40))
  expect upright.is_met(tilted(40.4)) and not upright.is_met(tilted(40.6))
  expect upright.shortfall(tilted(40.6)) == "back upright (41° from upright, needs 40° or less)"

  flat = Condition("flat", :at_least(:lean, 70))
  expect flat.is_met(tilted(70.0)) and not flat.is_met(tilted(69.0))
  expect flat.shortfall(tilted(69.0)) == "flat (69° from upright, needs 70° or more)"

  slanted = Condition("slanted", :between(:lean, 10, 60))
  expect [9.0, 10.0, 60.0, 61.0].map(tilt => slanted.is_met(tilted(tilt)))
    == [false, true, true, false]
  expect slanted.shortfall(tilted(9.0)) == "slanted (9° from upright, needs 10 to 60°)"
}

test "a hand that hangs down is said to be below the shoulder" {
  raised = Condition("hand up", :at_least(:hand_height(:near), 12))
  expect raised.shortfall(tilted(60.0)) == "hand up (30 cm below the shoulder, needs 12 cm above)"
}

test "one touch has to be the right part, the right surface and the right way up" {
  chair = room.Prop { kind: :chair, x: 500 }
  placed = tilted(0.0, touches: [
    Touch { part: :hips, owner: :floor, is_beneath: true, is_at_seat_level: true },
    Touch { part: :head, owner: :prop(chair), is_beneath: false, is_at_seat_level: true },
  ])
  expect passes(placed, :rests_on(:seat, :floor))
  expect passes(placed, :touches(:upper_body, :furniture))
  expect not passes(placed, :rests_on(:upper_body, :furniture))
  expect not passes(placed, :touches(:seat, :prop(:chair)))
  expect not passes(placed, :touches(:upper_body, :prop(:ladder)))
  expect not passes(placed, :touches(:upper_body, :friend))
}

fn passes(placed: Placed, test: Test) -> Bool { Condition("", test).is_met(placed) }
