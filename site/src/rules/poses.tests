import ./body { Part, part_count }
import ./figure { Facing, Figure }
import ./geometry { point }
import ./names { Name }
import ./sketches

pub fn sketched(pose: Pose, name: Name = :margot) -> Placed {
  sketch = sketches.of(pose)
  Placed(name, sketch.figure, room.solids(sketch.props, sketch.friends))
}

test "each sketch is in its own pose, and no other" {
  pose = each(Pose.all)
  expect recognize(sketched(pose)) == [pose]
}

test "a sitter who leans too far back is a near miss, and is told by how much" {
  var placed = sketched(:sitting)
  placed.figure.tilt = 51.0
  expect judge(Pose.sitting.conditions(placed), placed) is :near_miss(missing)
    and missing.shortfall(placed) == "back upright (51° from upright, needs 50° or less)"
}

test "a leaner who slants too far is a near miss, and is told by how much" {
  var placed = sketched(:leaning)
  placed.figure.tilt = 60.0
  expect judge(Pose.leaning.conditions(placed), placed) is :near_miss(missing)
    and missing.shortfall(placed) == "back at a slant (60° from upright, needs 10 to 59°)"
}

test "a figure with a sitter's angles and nothing under it only lacks the seat" {
  hovering = Placed(:margot, sketches.of(:sitting).figure, room.solids([], []))
  expect judge(Pose.sitting.conditions(hovering), hovering) is :near_miss(missing)
    and missing.wish == "seat on furniture"
}

test "sitting on the chair isn't sitting on the moon" {
  placed = sketched(:sitting)
  expect judge(Pose.sitting.conditions(placed, on: :chair), placed) is :met
  expect judge(Pose.sitting.conditions(placed, on: :moon), placed) is :near_miss(_)
}

test "sitting against the plinth isn't sitting on it" {
  beside = Figure { ..sketches.of(:picnicking).figure, position: point(453.0, 489.0), tilt: 0.0 }
  plinth = room.Prop { kind: :plinth, x: 500 }
  placed = Placed(:margot, beside, room.solids([plinth], []))
  expect placed.touches.any(it => it.part == :hips and it.owner == :prop(plinth))
  expect not recognize(placed).has(:sitting)
}

expect judge(Pose.sitting.conditions(sketched(:face_down)), sketched(:face_down)) is :far_off

test "hips or a knee that are just off the floor aren't on it" {
  (pose, lift, lacking) = each(
    (Pose.picnicking, 5.0, "hips on the floor (16 cm off the floor, needs to touch it)"),
    (Pose.kneeling, 4.0, "a knee down (11 cm off the floor, needs to touch it)"),
    (Pose.crawling, 4.0, "a knee down (11 cm off the floor, needs to touch it)"),
  )
  var lifted = sketches.of(pose).figure
  lifted.position.y -= lift
  placed = Placed(:margot, lifted, room.solids([], []))
  expect judge(pose.conditions(placed), placed) is :near_miss(missing)
    and missing.shortfall(placed) == lacking
}

test "a figure crawls on its bent knee, even if its straight one is a little lower" {
  var crawler = sketches.of(:crawling).figure
  crawler.posture.bend_to(:near_shin, 0.0)
  expect recognize(Placed(:margot, crawler, room.solids([], []))).has(:crawling)
}

test "of two arms that nearly wave, the nearer miss is quoted" {
  (near, far) = each((70.0, 90.0), (90.0, 70.0))
  var placed = sketched(:waving)
  placed.figure.posture = body.Posture.of([(:near_upper_arm, near), (:far_upper_arm, far)])
  expect judge(Pose.waving.conditions(placed), placed) is :near_miss(missing)
    and missing.shortfall(placed)
      == "its hand held high (0 cm above the shoulder, needs 12 cm above)"
}

// How many of the handbook's conditions the "near" or the "far" limbs miss, read off the limbs.
fn misses(placed: Placed, pose: Pose, side: Str) -> Int {
  [arm, hand, thigh, shin, foot] = ["upper_arm", "hand", "thigh", "shin", "foot"].map(
    bone => placed.figure.limb(Part.from_name("{side}_{bone}") else panic("there's no such part"))
  ) else panic("a side has five parts")
  (posture, lean) = (placed.figure.posture, placed.measure(:lean))
  checks: List<Bool> = match pose {
    :waving => [
      posture.bend(arm.part) >= 59.5,
      arm.pivot.y - hand.rod.middle().y >= 11.5,
      lean < 125,
    ]
    :kicking => [
      placed.figure.position.y - foot.rod.middle().y >= 44.5,
      posture.bend(shin.part) < 50.5,
      lean < 125,
    ]
    else => [
      room.floor_y - shin.pivot.y < 12.5 and placed.touches.any(it => it.part == thigh.part),
      posture.bend(shin.part) >= 44.5,
      placed.measure(:hip_height) >= 20,
      if pose == :kneeling { lean <= 50 } else { placed.measure(:chest_to_ceiling) >= 140 },
    ]
  }

  checks.count(is_so => not is_so)
}

type Percent = Int where 0 <= it <= 100

test "a pose of one arm or leg is met, or nearly, if it is on either side" (
  facing: Facing,
  turn: Percent,
  bends: [Percent; part_count],
) {
  var subject = Figure { position: point(500.0, 0.0), tilt: 3.6 * F64(turn), facing }
  for part in Part.all {
    (low, high) = (part.joint().low, part.joint().high)
    subject.posture.bend_to(part, low + (high - low) * F64(bends[Int(part)]) / 100.0)
  }

  // Its lower knee is put on the floor.
  knee_y = max(subject.limb(:near_shin).pivot.y, subject.limb(:far_shin).pivot.y)
  subject.position.y = room.floor_y - 7.0 - knee_y
  placed = Placed(:margot, subject, [room.floor])
  for pose in [Pose.waving, :kicking, :kneeling, :crawling] {
    fewest = min(misses(placed, pose, "near"), misses(placed, pose, "far"))
    expect recognize(placed).has(pose) == (fewest == 0)
    expect (judge(pose.conditions(placed), placed) is :near_miss(_)) == (fewest == 1)
  }
}

test "a back is at a slant from 10 to 59°, and never while it's flat" {
  (facing, tenths) = (each(Facing.all), each(-1800..=1800))
  touches = Part.all.flat_map(part => [
    measures.Touch { part, owner: :floor, is_beneath: true, is_at_seat_level: true },
    measures.Touch {
      part,
      owner: :figure(0, :near_shin),
      is_beneath: false,
      is_at_seat_level: true,
    },
  ])
  subject = Figure { position: point(500.0, 480.0), tilt: F64(tenths) / 10.0 + 0.05, facing }
  found = recognize(Placed { name: :margot, figure: subject, touches })
  expect not (found.has(:leaning) and found.has(:fainted))
  expect found.has(:leaning) == (9.5 <= subject.tilt.abs() < 59.5)
}

test "a condition that only an earlier figure can meet says so" {
  pose = each(Pose.all)
  for it in pose.conditions(sketched(pose)) {
    needs_friend = it.test is :touches(_, :friend) | :rests_on(_, :friend)
    expect it.wish.ends_with("an earlier figure") == needs_friend
  }
}

fn wishes(pose: Pose) -> Text { pose.needs().join("; ") }

// meanings.stet proves what each of these conditions tests, in this order, but not its words.
test wishes {
  :headstand  => "head downward; a foot in the air"
  :lap        => "seat on an earlier figure; back upright; hips bent"
  :waving     => "an arm lifted; its hand held high; not upside down"
  :leaning    => "head, chest or arm on an earlier figure; back at a slant; a foot on the floor"
  :kicking    => "a foot kicked high; its leg nearly straight; not upside down"
  :kneeling   => "a knee down; that knee bent; hips lifted; back upright"
  :bowing     => "a foot on the floor; hips held high; chest to the floor"
  :sitting    => "seat on furniture; back upright; hips bent"
  :lounging   => "body on furniture; lying back"
  :draped     => "body on furniture; chest to the floor"
  :fainted    => "body on the floor; flat on the back"
  :picnicking => "hips on the floor; back upright; hips bent"
  :crawling   => "a knee down; that knee bent; hips lifted; chest to the floor"
  :face_down  => "body on the floor; chest to the floor"
}
