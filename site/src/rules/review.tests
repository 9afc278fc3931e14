import ./displays { Display }
import ./names { Name }
import ./poses { sketched }

const tea = Display.tea.roles()

pub fn waving_sitter() -> Placed {
  var placed = sketched(:sitting)
  placed.figure.posture.bend_to(:near_upper_arm, 130.0)
  placed
}

pub fn sloucher(name: Name = :margot) -> Placed {
  var placed = sketched(:sitting, name: name)
  placed.figure.posture.bend_to(:near_thigh, 31.0)
  placed.figure.posture.bend_to(:far_thigh, 30.0)
  placed
}

expect standings(tea, []) == [:vacant, :vacant]

test "a sitter who waves can't be both the hostess and her guest" {
  expect standings(tea, [waving_sitter()]) == [:filled(0), :busy(0, tea[0])]
}

test "a sitter who waves becomes the late guest once somebody else sits down" {
  expect standings(tea, [waving_sitter(), sketched(:sitting)]) == [:filled(1), :filled(0)]
}

test "a vacant role points to its latest near miss" {
  found = standings(tea, [sloucher(), sloucher(), sketched(:crawling)])
  expect found[0] is :near_miss(1, missing) and missing.wish == "hips bent"
}

test "a later figure that's busy doesn't hide a free one's near miss" {
  var shy = sketched(:waving)
  shy.figure.posture.bend_to(:near_upper_arm, 70.0)
  shy.figure.posture.bend_to(:near_forearm, 0.0)
  expect standings(tea, [shy, waving_sitter()]) is [:filled(1), :near_miss(0, missing)]
    and missing.wish == "its hand held high"
}

test "stars are for half the roles, for all of them, and for leaving no spare figures" {
  expect [stars(0, 2, 0), stars(1, 3, 3), stars(1, 2, 2), stars(2, 2, 3), stars(2, 2, 2)]
    == [0, 0, 1, 2, 3]
}
