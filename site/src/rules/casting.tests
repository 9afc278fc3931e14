test "a figure that fits two roles gets only the first" {
  expect cast([[0], [0]]) == [some(0), none]
}

test "a figure gives up its role when that lets both be filled" {
  expect cast([[0, 1], [0]]) == [some(1), some(0)]
  expect cast([[0, 1], [1, 2], [0]]) == [some(1), some(2), some(0)]
}

test "a newcomer doesn't take a role that's already filled" {
  expect cast([[0, 1], []]) == [some(0), none]
}

expect cast([]).is_empty()
