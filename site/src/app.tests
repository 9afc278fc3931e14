import test_tabs { css }
import ./playing { open_game }

with test_tabs

test "muting is remembered" {
  tab = open_game()
  tab.click("Mute")
  tab.reload()
  expect tab.is_visible("Unmute")
}

test "the page fits a phone" {
  tab = open_game()
  tab.resize(340, 700)
  tab.click(css("#circus"))
  expect not tab.overflows_horizontally(css("html"))
  tab.click("Handbook")
  expect not tab.overflows_horizontally(css("dialog"))
}

test "clicking and typing at random breaks nothing" {
  set_time_limit(180s)
  open_game().run_random_steps(60)
}
