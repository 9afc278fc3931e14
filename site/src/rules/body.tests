expect Part.all.size == part_count

test "each part comes after its parent" (part: Part) {
  if part.parent is some(parent) { expect Int(parent) < Int(part) }
}

test "a joint stops at its limits" {
  expect Posture.of([(:near_shin, 90.0)]).bend(:near_shin) == 90.0
  expect Posture.of([(:near_shin, 400.0)]).bend(:near_shin) == 145.0
  expect Posture.of([(:near_shin, -5.0)]).bend(:near_shin) == 0.0
  expect Posture.of([(:head, F64.nan())]).bend(:head) == -40.0
}

fn reach(part: Part) -> (F64, F64) {
  (Posture.of([(part, -999.0)]).bend(part), Posture.of([(part, 999.0)]).bend(part))
}

// Posture's claim reads its limits from the same table as the code does, so they're repeated here.
test "each joint has the range of a human one" {
  expect reach(:hips) == (0.0, 0.0)
  expect reach(:chest) == (-25.0, 50.0)
  expect reach(:head) == (-40.0, 45.0)
  expect reach(:near_upper_arm) == (-60.0, 185.0)
  expect reach(:near_forearm) == (0.0, 145.0)
  expect reach(:near_hand) == (-60.0, 60.0)
  expect reach(:near_thigh) == (-25.0, 125.0)
  expect reach(:near_shin) == (0.0, 145.0)
  expect reach(:near_foot) == (-25.0, 65.0)
}

test "a far limb is built like the near one" (part: Part) {
  twin = Part.from_name(part.name.replace("far", "near")) else panic("a part has no twin")
  expect twin.bone == part.bone
  expect twin.parent.map(it => "{it.name}") == part.parent.map(it => it.name.replace("far", "near"))
}
