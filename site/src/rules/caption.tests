import ./body { Part }
import ./challenge
import ./displays { Display }
import ./figure { Facing }
import ./measures { Touch }
import ./poses { sketched }
import ./review { sloucher, waving_sitter }
import ./room { Prop }
import ./sketches
import ./geometry

const tea = Display.tea.roles()

expect write(tea, []) == "A daring study of furniture."

test "a figure is captioned by the pose that its role needs" {
  expect write(tea, [waving_sitter()])
    == "Margot, the hostess, sits beautifully on the chair. "
      + "We regret that the late guest could not attend."
}

test "spares and absentees are all accounted for" {
  expect write(tea, [sketched(:lounging), sloucher(name: :hugo)])
    == "Margot lounges on the chaise without a care. Hugo is modern art. "
      + "We regret that the hostess and the late guest could not attend."
}

test "the friend who's named is the one leaned on, and not one who's trodden on" {
  var leaner = sketched(:leaning, name: :odette)
  leaner.touches.insert(0, Touch {
    part: :near_foot,
    owner: :figure(1, :head),
    is_beneath: true,
    is_at_seat_level: false,
  })

  window = [sketched(:sitting, name: :felix), sketched(:fainted), leaner]
  expect sentence(leaner, none, window) == "Odette leans fondly on Felix."
}

// The pose's sketch with its hip joint at `x`, let down until `part` rests on the piece, if it
// does.
fn lowered(pose: Pose, facing: Facing, x: Int, part: Part, piece: Prop) -> Placed? {
  var subject = sketches.of(pose).figure
  if facing != subject.facing {
    subject = figure.Figure { ..subject, facing, tilt: -subject.tilt }
  }

  solids = room.solids([piece], [])
  for y in 380..490 by 2 {
    subject.position = geometry.point(F64(x), F64(y))
    placed = Placed(:margot, subject, solids)
    if placed.touches.any(it => it.part == part and it.is_beneath and it.owner == :prop(piece)) {
      return placed
    }
  }

  none
}

test "a figure that rests on the bath is said to be in it exactly if its hips are within its width" {
  (pose, part) =
    each((Pose.sitting, Part.hips), (Pose.lounging, Part.chest), (Pose.draped, Part.chest))
  (facing, place) = (each(Facing.all), each(297, 797))
  role = Role { title: "bather", pose, on: :bath }
  var outsiders = 0
  for offset in -120..=120 {
    placed =
      lowered(pose, facing, place + offset, part, Prop { kind: :bath, x: place }) else continue
    is_inside = -77 <= offset <= 83
    expect poses.recognize(placed).has(pose) == is_inside
    expect write([role], [placed]).contains("in the bath") == is_inside
    expect challenge.choices(placed).any(it => it.wish().contains("in the bath")) == is_inside
    expect remarks.about(0, [placed], [role])
      .ends_with(if is_inside { "plays the bather." } else { "in the bath." })
    if not is_inside { outsiders += 1 }
  }

  expect outsiders > 0
}

test "the piece that's named is the one that counts, and not a bath that's only leaned on" {
  var sitter = sketched(:sitting)
  rim = Touch {
    part: :hips,
    owner: :prop(Prop { kind: :bath, x: 623 }),
    is_beneath: true,
    is_at_seat_level: true,
  }

  sitter.touches.insert(0, rim)
  expect write([], [sitter]) == "Margot sits beautifully on the chair."
}
