import ./figure { Figure }
import ./geometry { point }
import ./sketches

pub fn sketched(pose: Pose) -> Placed {
  sketch = sketches.of(pose)
  Placed(sketch.figure, room.solids(sketch.props, sketch.friends))
}

test "each sketch is in its own pose, and no other" {
  pose = each(Pose.all)
  expect recognize(sketched(pose)) == [pose]
}

test "a sitter who leans too far back is a near miss, and is told by how much" {
  var placed = sketched(:sitting)
  placed.figure.tilt = 51.0
  expect judge(Pose.sitting.conditions(), placed) is :near_miss(missing)
    and missing.shortfall(placed) == "back upright (51° from upright, needs 50° or less)"
}

test "the right angles aren't enough without the contact" {
  hovering = Placed(sketches.of(:sitting).figure, room.solids([], []))
  expect judge(Pose.sitting.conditions(), hovering) is :near_miss(missing)
    and missing.wish == "seat on furniture"
}

test "sitting on the chair isn't sitting on the moon" {
  expect judge(Pose.sitting.conditions(on: :chair), sketched(:sitting)) is :met
  expect judge(Pose.sitting.conditions(on: :moon), sketched(:sitting)) is :near_miss(_)
}

test "sitting against the plinth isn't sitting on it" {
  beside = Figure { ..sketches.of(:picnicking).figure, position: point(453.0, 489.0), tilt: 0.0 }
  placed = Placed(beside, room.solids([room.Prop { kind: :plinth, x: 500.0 }], []))
  expect placed.touches.any(it => it.part == :hips and it.owner == :prop(:plinth))
  expect not recognize(placed).has(:sitting)
}

expect judge(Pose.sitting.conditions(), sketched(:face_down)) is :far_off

test "hips or a knee that are just off the floor aren't on it" {
  (pose, lift, lacking) = each(
    (Pose.picnicking, 5.0, "hips on the floor (16 cm off the floor, needs to touch it)"),
    (Pose.kneeling, 4.0, "a knee down (11 cm off the floor, needs to touch it)"),
    (Pose.crawling, 4.0, "a knee down (11 cm off the floor, needs to touch it)"),
  )
  var lifted = sketches.of(pose).figure
  lifted.position.y -= lift
  placed = Placed(lifted, room.solids([], []))
  expect judge(pose.conditions(), placed) is :near_miss(missing)
    and missing.shortfall(placed) == lacking
}

test "a figure crawls on its bent knee, even if its straight one is a little lower" {
  var crawler = sketches.of(:crawling).figure
  crawler.posture.bend_to(:near_shin, 0.0)
  expect recognize(Placed(crawler, room.solids([], []))).has(:crawling)
}

fn wishes(pose: Pose) -> Text { pose.conditions().map(it => it.wish).join("; ") }

// meanings.stet proves what each of these conditions tests, in this order, but not its words.
test wishes {
  :headstand  => "head downward; a foot in the air"
  :lap        => "seat on a friend; back upright; hips bent"
  :waving     => "an arm lifted; its hand held high; not upside down"
  :leaning    => "head, chest or arm on a friend; back at a slant; a foot on the floor"
  :kicking    => "a foot kicked high; its leg nearly straight; not upside down"
  :kneeling   => "a knee down; that knee bent; hips lifted; back upright"
  :bowing     => "a foot on the floor; hips held high; chest to the floor"
  :sitting    => "seat on furniture; back upright; hips bent"
  :lounging   => "body on furniture; lying back"
  :draped     => "body on furniture; chest to the floor"
  :fainted    => "body on the floor; flat on the back"
  :picnicking => "hips on the floor; back upright; hips bent"
  :crawling   => "a knee down; that knee bent; hips lifted; chest to the floor"
  :face_down  => "body on the floor; chest to the floor"
}
