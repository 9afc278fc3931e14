expect Part.all.size == part_count

test "each part comes after its parent" (part: Part) {
  if part.parent is some(parent) { expect Int(parent) < Int(part) }
}

test "a joint stops at its limits" {
  expect Posture.of([(:near_shin, 90.0)]).bend(:near_shin) == 90.0
  expect Posture.of([(:near_shin, 400.0)]).bend(:near_shin) == 145.0
  expect Posture.of([(:near_shin, -5.0)]).bend(:near_shin) == 0.0
  expect Posture.of([(:head, F64.nan())]).bend(:head) == -40.0
}
