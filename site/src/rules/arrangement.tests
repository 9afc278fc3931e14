fn places(it: Arrangement) -> Text { it.props.map(prop => "{prop.kind.noun} {prop.x}").join(", ") }

fn slid(edit it: Arrangement, kind: Furniture, x: Int) -> Bool { it.slide(within_glass(kind, x)) }

test "a piece's width is that of its solid parts" {
  kind = each(Furniture.all)
  rods = kind.rods()
  expect rods.map(it => min(it.from.x, it.to.x) - it.radius).min() == -F64(kind.left)
  expect rods.map(it => max(it.from.x, it.to.x) + it.radius).max() == F64(kind.right)
}

test "a new piece takes the free place nearest the middle, if there is one" {
  var it = Arrangement.usual(:after_hours)
  expect not it.add(:chaise) and not it.add(:chair)
  expect it.add(:tea_table) and it.add(:plinth)
  expect places(it) == "chair 370, bath 590, moon 620, ladder 810, table 467, plinth 305"
}

test "of two places that are as near the middle, a new piece takes the left" {
  var it = Arrangement { props: [] }
  expect it.add(:plinth) and it.add(:tea_table) and it.add(:moon)
  expect places(it) == "plinth 550, table 468, moon 550"
}

test "the moon may hang over anything but the ladder" {
  var it = Arrangement.usual(:after_hours)
  expect not slid(edit it, :moon, 676) and it == Arrangement.usual(:after_hours)
  expect slid(edit it, :moon, 675) and not slid(edit it, :ladder, 809)
  expect slid(edit it, :moon, 370) and slid(edit it, :chair, 360)
  expect places(it) == "chair 360, bath 590, moon 370, ladder 810"
}

test "widths may meet but not overlap, and stop at the glass's edges" {
  var it = Arrangement.usual(:tea)
  expect not slid(edit it, :tea_table, 715) and slid(edit it, :tea_table, 716)
  expect slid(edit it, :tea_table, 5000) and slid(edit it, :chair, -5000)
  expect not slid(edit it, :bath, 550)
  expect places(it) == "chair 249, table 834"
}

test "a press takes the piece that it's on, and tells the moon from what's under it" {
  it = Arrangement.usual(:after_hours)
  expect it.piece_at(point(620.0, 300.0))?.kind == :moon
  expect it.piece_at(point(620.0, 470.0))?.kind == :bath
  expect it.piece_at(point(330.0, 495.0))?.kind == :chair
  expect it.piece_at(point(620.0, 385.0)) is none and it.piece_at(point(370.0, 300.0)) is none
}

test "pieces that break a rule make no arrangement" {
  (chair, table_at) = (Prop { kind: :chair, x: 620 }, Prop { kind: :tea_table, x: 716 })
  expect Arrangement.of([]) is not none and Arrangement.of([chair, table_at]) is not none
  expect Arrangement.of([chair, Prop { ..chair, x: 300 }]) is none
  for x in [715, 835, 265, Int.max_value(), Int.min_value()] {
    expect Arrangement.of([chair, Prop { ..table_at, x }]) is none
  }
}
