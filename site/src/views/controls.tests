import test_tabs { BrowserTab, becomes_true, css, wait }
import ../playing { drawn_at, head, let_go, open_game, pick_up, placed_count, press_times, toss }
import ../rules/body { Part }

with test_tabs

fn target(tab: BrowserTab) -> Text {
  ["cx", "cy"].filter_map(name => tab.attribute(css("#target"), name)).join(",")
}

// README.md gives these steps as its example.
test "Monday is won with three stars by the keys alone" {
  set_time_limit(120s)
  tab = open_game()
  tab.press("1")
  press_times(tab, "right", 6)
  wait(2s)
  tab.press("space")
  expect becomes_true(8s, () => tab.is_visible("Margot is sitting, and plays the hostess."))

  tab.press("2")
  press_times(tab, "left", 18)
  wait(2s)
  tab.press("space")
  expect becomes_true(8s, () => tab.texts(css("#verdict .rating")) == ["★★★"])
  expect tab.texts(css("#verdict q")) == ["Perfect. I don't want to know how you did it."]
}

test "the arrow keys aim no further than 280,120 and 860,490" {
  tab = open_game()
  tab.press("1")
  press_times(tab, "left", 30)
  press_times(tab, "up", 30)
  expect target(tab) == "280,120"
  press_times(tab, "right", 50)
  press_times(tab, "down", 30)
  expect target(tab) == "860,490"
}

test "the hostess can be seated with the keyboard alone" {
  tab = open_game()
  tab.press("1")
  for key in [
    "right", "right", "right", "right", "right", "right", "right", "left", "up", "up", "down",
  ] {
    tab.press(key)
  }

  expect target(tab) == "610,425"
  wait(2s)
  tab.press("space")
  wait(5s)
  expect tab.is_visible("Played by Margot")
}

test "the keyboard can hold a mannequin by the chest, and aim to the centimeter" {
  tab = open_game()
  for key in [
    "3", "5", "shift+right", "shift+right", "shift+left", "shift+up", "shift+up", "shift+down",
  ] {
    tab.press(key)
  }

  expect tab.has_text(css("#commentary"), "You have Margot by the chest.")
  expect target(tab) == "521,439"
}

test "every part can be held without a pointer" {
  tab = open_game()
  for part in Part.all[..] + [Part.hips] {
    tab.press("5")
    expect tab.has_text(css("#commentary"), "by the {part.bone.name.replace("_", " ")}.")
  }
}

test "a button changes the grip, and turning around keeps it" {
  tab = open_game()
  tab.click("Head")
  tab.click("Foot")
  tab.click("Turn around")
  expect tab.texts(css("[aria-pressed=true]")) == ["Foot"]
  wait(2s)
  expect drawn_at(tab, "#current .near_foot")[1].is_near(225.0, 10.0)
  expect drawn_at(tab, "#current .hips")[3] == 1.0
}

test "taking a figure back frees its role and returns it to stock" {
  tab = open_game()
  expect tab.is_disabled("Take back") and tab.is_disabled("Open the shop")
  toss(tab, head, 610.0, 440.0)
  expect tab.is_visible("7 left") and tab.is_visible("1 of 2 roles filled.")
  tab.click("Take back")
  expect tab.is_visible("8 left") and tab.is_visible("0 of 2 roles filled.")
  expect placed_count(tab) == 0
}

test "holding Z down takes back only the latest figure" {
  tab = open_game()
  toss(tab, head, 610.0, 440.0)
  toss(tab, head, 350.0, 440.0)
  tab.key_down("z")
  tab.key_repeat("z")
  tab.key_up("z")
  expect placed_count(tab) == 1 and tab.is_visible("Played by Margot")
}

test "Escape in the middle of a drag puts the mannequin down" {
  tab = open_game()
  pick_up(tab, head)
  wait(1s)
  tab.press("escape")
  let_go(tab, 600.0, 400.0)
  wait(5s)
  expect placed_count(tab) == 0 and drawn_at(tab, "#current .hips")[..2] == [135.0, 414.0]
}

test "when the stock runs out, the page says what can still be done" {
  set_time_limit(120s)
  tab = open_game()
  tab.click(css("#after_hours"))
  for _ in 0..8 {
    tab.press("3")
    for _ in 0..3 { tab.press("right") }
    wait(1s)
    tab.press("space")
    wait(8s)
  }

  expect tab.is_visible("0 left") and tab.is_disabled("Head") and tab.count(css("#current")) == 0
  expect tab.has_text(css("#commentary"), "That was the last one")
  full = tab.screen()
  tab.reload()
  expect tab.screen() == full
  tab.click("Take back")
  expect tab.is_enabled("Head")
}

test "after a click on a day's button and a throw by the keys, a second Space leaves the figure" {
  tab = open_game()
  tab.click(css("#after_hours"))
  tab.press("1")
  wait(1s)
  tab.press("space")
  wait(6s)
  expect placed_count(tab) == 1
  tab.press("space")
  expect placed_count(tab) == 1
}

test "whichever button had the focus, the Space that throws does nothing else" {
  set_time_limit(180s)
  tab = open_game()
  tab.click(css("#after_hours"))
  toss(tab, head, 360.0, 440.0)
  for label in [
    "Mon", "Sun", "Handbook", "Head", "Turn around", "Take back", "Open the shop", "Dress it again",
  ] {
    tab.focus(css("button", showing: label))
    tab.press("3")
    tab.key_down("space")
    tab.key_repeat("space")
    tab.key_up("space")
    expect becomes_true(8s, () => placed_count(tab) == 2)

    before = (tab.screen(), drawn_at(tab, "#current .hips"))
    tab.press("space")
    expect (tab.screen(), drawn_at(tab, "#current .hips")) == before
    tab.press("z")
  }
}
