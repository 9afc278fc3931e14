import test_tabs { css, wait }
import ../playing { head, open_game, toss }

with test_tabs

test "a pose stays ticked, even if its figure is taken back" {
  tab = open_game()
  toss(tab, head, 610.0, 440.0)
  tab.click("Take back")
  tab.reload()
  tab.click("Handbook")
  expect tab.is_visible("You've struck 1 of 14 poses")
  expect tab.texts(css(".struck h4")) == ["sitting ✓"]
}

test "the clock stops while the handbook is open" {
  tab = open_game()
  tab.press("1")
  wait(2500ms)
  tab.click("Handbook")
  wait(2m)
  tab.press("escape")
  wait(1s)
  expect tab.texts(css("#seconds")) == ["57"]
  expect tab.has_text(css("#commentary"), "You have Margot by the head.")
}
