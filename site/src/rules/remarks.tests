import ./body { Posture }
import ./displays { Display }
import ./poses { sketched }
import ./review { sloucher, waving_sitter }

const tea = Display.tea.roles()

expect about(0, [waving_sitter()], tea) == "Margot is waving and sitting, and plays the hostess."

expect about(1, [sketched(:sitting), sketched(:picnicking, name: :hugo)], tea)
  == "Hugo is sitting on the floor, and has no role."

expect about(0, [sketched(:crawling)], []) == "Margot is crawling."

test "a near miss names its missing condition, whether or not a role asked for it" {
  expect about(0, [sloucher()], tea)
    == "Margot is almost sitting. Missing for the hostess: hips bent (31° at the hip, needs 40° or more)."
  expect about(0, [sloucher()], [])
    == "Margot is almost sitting. Missing: hips bent (31° at the hip, needs 40° or more)."
}

test "a near miss quotes that figure's own angle, and not an earlier one's" {
  var nearer = sloucher(name: :hugo)
  nearer.figure.posture.bend_to(:far_thigh, 38.0)
  expect about(1, [sloucher(), nearer], tea)
    == "Hugo is almost sitting. Missing for the hostess: hips bent (38° at the hip, needs 40° or more)."
}

test "an earlier figure is told its own near miss, though the card shows a later one's" {
  expect about(0, [sloucher(), sloucher(name: :hugo)], tea)
    == "Margot is almost sitting. Missing for the hostess: hips bent (31° at the hip, needs 40° or more)."
}

test "the pose that a figure is almost in is the one whose missing condition is named" {
  // Her hand is nearer to waving than her hips are to sitting, but this request has no waver.
  var placed = sloucher()
  placed.figure.posture = Posture.of([(:near_upper_arm, 94.0)])
  expect about(0, [placed], []).starts_with("Margot is almost waving. Missing: its hand held high")
  expect about(0, [placed], tea[..1])
    == "Margot is almost sitting. Missing for the hostess: hips bent (0° at the hip, needs 40° or more)."
}

test "a second kicker is a spare, and doesn't push the waver out of his role" {
  var both = sketched(:kicking)
  both.figure.posture.bend_to(:near_upper_arm, 130.0)
  window = [both, sketched(:waving, name: :hugo), sketched(:kicking, name: :odette)]
  expect about(2, window, Display.spa.roles()) == "Odette is high-kicking, and has no role."
}

expect and_list(["a", "b", "c"]) == "a, b and c"
