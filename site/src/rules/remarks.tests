import ./displays { Display }
import ./poses { sketched }
import ./review { sloucher, waving_sitter }

const tea = Display.tea.roles()

expect about(0, [waving_sitter()], tea) == "Margot is waving and sitting, and plays the hostess."

expect about(1, [sketched(:sitting), sketched(:picnicking)], tea)
  == "Hugo is sitting on the floor, and has no role."

expect about(0, [sketched(:crawling)], []) == "Margot is crawling."

test "a near miss names its missing condition, whether or not a role asked for it" {
  expect about(0, [sloucher()], tea)
    == "Margot is almost sitting. Missing for the hostess: hips bent (31° at the hip, needs 40° or more)."
  expect about(0, [sloucher()], [])
    == "Margot is almost sitting. Missing: hips bent (31° at the hip, needs 40° or more)."
}

expect and_list(["a", "b", "c"]) == "a, b and c"
