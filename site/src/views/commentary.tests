import test_tabs { becomes_true, css, wait }
import ../playing {
  far_shin, foot, hand, head, let_go, line, open_game, pick_up, placed_count, toss,
}

with test_tabs

test "the commentary follows a throw, and a tag names the pose" {
  tab = open_game()
  toss(tab, head, 610.0, 440.0)
  expect tab.is_visible("Margot is sitting, and plays the hostess.")
  expect tab.count(css(".tag", text: "sitting")) == 1
  pick_up(tab, hand)
  expect tab.has_text(css("#commentary"), "You have Hugo by the hand.")
  let_go(tab, 400.0, 400.0)
  expect tab.is_visible("There goes Hugo…")
}

test "the clock starts at the first grab, and waits while the tab is hidden" {
  tab = open_game()
  wait(5s)
  expect tab.texts(css("#seconds")) == ["60"]
  pick_up(tab, head)
  wait(3500ms)
  tab.hide()
  wait(2m)
  tab.show()
  wait(200ms)
  expect tab.texts(css("#seconds")) == ["57"]
  expect tab.attribute(css(".remaining"), "stroke-dasharray") == "0 3 60"
}

test "a mannequin that slides off a pile into the stockroom is said to be back in stock" {
  set_time_limit(120s)
  tab = open_game()
  toss(tab, head, 280.0, 440.0)
  pick_up(tab, foot)
  wait(2s)
  let_go(tab, 280.0, 480.0)
  wait(6s)
  expect tab.is_visible("Hugo didn't settle in the window, and is back in stock. Have another go.")
  expect tab.is_visible("7 left")
}

test "a mannequin that's still tumbling four seconds after the lock is said to be back in stock" {
  set_time_limit(120s)
  tab = open_game()
  tab.click(css("#circus"))
  pick_up(tab, far_shin)
  expect tab.count(css("#target")) == 1
  wait(2s)
  let_go(tab, 559.0, 198.0)
  expect becomes_true(5s, () => tab.count(css("#stage .locked")) == 1)
  wait(3800ms)
  expect tab.is_visible("There goes Margot…")
  wait(300ms)
  expect tab.is_visible(
    "Margot didn't settle in the window, and is back in stock. Have another go."
  )
  expect placed_count(tab) == 0 and tab.is_visible("8 left")
}

test "a figure that's flat on its back isn't leaning, though its head touches a friend" {
  set_time_limit(120s)
  tab = open_game()
  toss(tab, head, 610.0, 440.0)
  toss(tab, head, 420.0, 460.0)
  expect line(tab) == "Hugo is fainting, and has no role."

  tab.click(css("#friends"))
  toss(tab, head, 520.0, 310.0)
  toss(tab, head, 400.0, 310.0)
  expect line(tab) == "Hugo is leaning on a friend, and plays the old flame."
}
