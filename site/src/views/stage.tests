import test_tabs { becomes_true, css, wait }
import ../playing {
  drawn_at, foot, hand, head, let_go, limbs, open_game, pick_up, picture, placed_count, toss,
}

with test_tabs

test "the first window has its furniture, and a mannequin waiting" {
  tab = open_game()
  expect tab.attribute(css("#stage [data-kind=chair]"), "transform") == "translate(620 500)"
  expect drawn_at(tab, "#current .hips") == [135.0, 414.0, 0.0, -1.0, 1.0]

  // The 43 cm thigh is 24° forward, and the knee bends 20° of that back.
  expect drawn_at(tab, "#current .near_shin")[..3] == [117.5, 453.3, -176.0]
}

test "the limb under the pointer lights up, and is the one that's lifted" {
  tab = open_game()
  tab.point_at(picture, foot.0, foot.1)
  expect tab.count(css(".highlight")) == 1 and tab.count(css(".near_foot.highlight")) == 1
  tab.pointer_down()
  wait(2s)
  expect drawn_at(tab, "#current .near_foot")[1].is_near(225.0, 10.0)
  expect drawn_at(tab, "#current .head")[1] > 330.0
}

test "a mannequin that's dragged to the chair lands on it" {
  tab = open_game()
  pick_up(tab, head)
  tab.point_at(picture, 610.0, 440.0)
  wait(2s)
  expect tab.attribute(css("#target"), "cx") == "610"
    and tab.attribute(css("#target"), "cy") == "440"
  tab.pointer_up()
  wait(5s)
  hips = drawn_at(tab, "#placed .hips")
  expect 596.0 < hips[0] < 646.0 and hips[1].is_near(443.0, 6.0)
}

test "the ring counts down two seconds from the first contact, and then the joints lock" {
  tab = open_game()
  pick_up(tab, head)
  wait(1s)
  let_go(tab, 400.0, 450.0)
  expect tab.count(css(".timer")) == 0
  expect becomes_true(2s, () => tab.count(css(".timer")) == 1)
  wait(1500ms)
  expect tab.texts(css(".timer")) is ["0.5"] | ["0.4"]
  wait(300ms)
  expect tab.count(css("#stage .locked")) == 0
  wait(300ms)
  expect tab.count(css("#stage .locked")) == 1
}

test "a figure isn't moved by another that lands on it" {
  set_time_limit(120s)
  tab = open_game()
  toss(tab, head, 610.0, 440.0)
  before = limbs(tab, "#placed .outfit-0")
  toss(tab, head, 610.0, 400.0)
  expect limbs(tab, "#placed .outfit-0") == before
}

test "one click picks a mannequin up, and a second throws it" {
  tab = open_game()
  pick_up(tab, hand)
  tab.pointer_up()
  wait(5s)
  expect placed_count(tab) == 0 and tab.count(css("#target")) == 1
  pick_up(tab, (400.0, 400.0))
  tab.pointer_up()
  expect becomes_true(8s, () => placed_count(tab) == 1)
}

test "a drag that misses the mannequin, or comes back to the stockroom, throws nothing" {
  tab = open_game()
  pick_up(tab, (30.0, 100.0))
  let_go(tab, 500.0, 400.0)
  pick_up(tab, head)
  tab.point_at(picture, 500.0, 400.0)
  let_go(tab, 100.0, 400.0)
  wait(8s)
  expect placed_count(tab) == 0
}

test "neither a second finger nor an interrupted touch throws, and the next touch does" {
  tab = open_game()
  tab.finger_down(picture, head.0, head.1)
  tab.finger_move(picture, 500.0, 400.0)
  tab.finger_down(picture, 700.0, 300.0, finger: 2)
  tab.finger_up(finger: 2)
  tab.cancel_touch()
  expect tab.attribute(css("#target"), "cx") == "500"

  tab.finger_down(picture, 400.0, 400.0)
  tab.finger_up()
  expect becomes_true(8s, () => placed_count(tab) == 1)
}
