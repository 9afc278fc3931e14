test "a figure that fits two roles gets only the first" {
  expect cast([[0], [0]]) == [some(0), none]
}

test "a figure gives up its role when that lets both be filled" {
  expect cast([[0, 1], [0]]) == [some(1), some(0)]
  expect cast([[0, 1], [1, 2], [0]]) == [some(1), some(2), some(0)]
}

test "a newcomer doesn't take a role that's already filled" {
  expect cast([[0, 1], []]) == [some(0), none]
}

test "as figures arrive, nobody loses a role, and a spare changes nothing" (
  figures: [[Bool; 5]; 8],
) {
  var fits = List.filled(5, List<Int>())
  for number, can_play in figures {
    before = cast(fits)
    for role, can in can_play {
      if can { fits[role].push(number) }
    }

    after = cast(fits)
    expect before.all(player => player is none or after.has(player))
    expect filled(after) > filled(before) or after == before
  }
}

expect cast([]).is_empty()
