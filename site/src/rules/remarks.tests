import ./body { Posture }
import ./displays { Display }
import ./figure { Figure }
import ./geometry { point }
import ./poses { sketched }
import ./review { sloucher, waving_sitter }
import ./room

const tea = Display.tea.roles()

expect about(0, [waving_sitter()], tea) == "Margot is waving and sitting, and plays the hostess."

expect about(1, [sketched(:sitting), sketched(:picnicking, name: :hugo)], tea)
  == "Hugo is sitting on the floor, and has no role."

expect about(0, [sketched(:crawling)], []) == "Margot is crawling."

test "a near miss names its missing condition, whether or not a role asked for it" {
  expect about(0, [sloucher()], tea)
    == "Margot is almost sitting. Missing for the hostess: hips bent (31° at the hip, needs 40° or more)."
  expect about(0, [sloucher()], [])
    == "Margot is almost sitting. Missing: hips bent (31° at the hip, needs 40° or more)."
}

test "a near miss quotes that figure's own angle, and not an earlier one's" {
  var nearer = sloucher(name: :hugo)
  nearer.figure.posture.bend_to(:far_thigh, 38.0)
  expect about(1, [sloucher(), nearer], tea)
    == "Hugo is almost sitting. Missing for the hostess: hips bent (38° at the hip, needs 40° or more)."
}

test "an earlier figure is told its own near miss, though the card shows a later one's" {
  expect about(0, [sloucher(), sloucher(name: :hugo)], tea)
    == "Margot is almost sitting. Missing for the hostess: hips bent (31° at the hip, needs 40° or more)."
}

test "the pose that a figure is almost in is the one whose missing condition is named" {
  // Her hand is nearer to waving than her hips are to sitting, but this request has no waver.
  var placed = sloucher()
  placed.figure.posture = Posture.of([(:near_upper_arm, 94.0)])
  expect about(0, [placed], []).starts_with("Margot is almost waving. Missing: its hand held high")
  expect about(0, [placed], tea[..1])
    == "Margot is almost sitting. Missing for the hostess: hips bent (0° at the hip, needs 40° or more)."
}

test "a second kicker is a spare, and doesn't push the waver out of his role" {
  var both = sketched(:kicking)
  both.figure.posture.bend_to(:near_upper_arm, 130.0)
  window = [both, sketched(:waving, name: :hugo), sketched(:kicking, name: :odette)]
  expect about(2, window, Display.spa.roles()) == "Odette is high-kicking, and has no role."
}

expect and_list(["a", "b", "c"]) == "a, b and c"

// He sits on nothing, with his legs straight out and his hips this far off the floor.
fn hovering(height: F64) -> Placed {
  posture = Posture.of([(:near_thigh, 90.0), (:far_thigh, 90.0)])
  Placed(:hugo, Figure { position: point(500.0, room.floor_y - height), posture }, [])
}

test "a figure on its own is almost sitting wherever it would be almost sitting on a friend" {
  // The clown's pose keeps its head start once he's cast, which beats hips that are 21 cm too high.
  (clown, roles) = (sketched(:lap), Display.circus.roles())
  expect about(1, [clown, hovering(40.0)], roles)
    == "Hugo is almost sitting. Missing: seat on furniture."
  expect label(0, [hovering(40.0)], []) == "almost sitting on the floor"
  expect label(0, [hovering(60.0)], []) == "almost sitting"
}

test "a figure that touches a friend anywhere can be almost sitting on a friend" {
  var placed = hovering(60.0)
  placed.touches.push(measures.Touch {
    part: :near_foot,
    owner: :figure(0, :chest),
    is_beneath: false,
    is_at_seat_level: false,
  })

  expect about(1, [sketched(:fainted), placed], [])
    == "Hugo is almost sitting on a friend. Missing: seat on an earlier figure."
}
