import test_tabs
import ./playing { open_game }

with test_tabs

test "muting is remembered" {
  tab = open_game()
  tab.click("Mute")
  tab.reload()
  expect tab.is_visible("Unmute")
}
