import test_tabs { css, wait }
import ../playing { hand, head, let_go, open_game, pick_up, placed_count, seconds, toss }

with test_tabs

test "meeting the request opens the shop, with a caption and three stars" {
  tab = open_game()
  toss(tab, head, 610.0, 440.0)
  toss(tab, hand, 330.0, 440.0)
  expect tab.texts(css("#caption")) == [
    "Margot, the hostess, sits beautifully on the chair. "
      + "Hugo, the late guest, waves bravely at the passers-by.",
  ]
  expect tab.texts(css("#verdict .rating")) == ["★★★"] and tab.count(css(".onlooker")) == 3

  tab.click("On to Tuesday")
  expect tab.is_visible("Old Friends") and tab.is_visible("0 of 3 roles filled.")
  expect placed_count(tab) == 0 and tab.texts(css("#seconds")) == ["60"]
}

test "opening early judges the window as it is" {
  tab = open_game()
  toss(tab, head, 610.0, 440.0)
  tab.click("Open the shop")
  expect tab.has_text(css("#caption"), "We regret that the late guest could not attend.")
  expect tab.texts(css("#verdict .rating")) == ["★☆☆"]
}

test "if time runs out in the middle of a drag, letting go throws nothing" {
  set_time_limit(120s)
  tab = open_game()
  pick_up(tab, head)
  wait(61s)
  let_go(tab, 610.0, 440.0)
  tab.press("space")
  wait(5s)
  expect tab.is_visible("A daring study of furniture.")
    and tab.texts(css("#verdict .rating")) == ["☆☆☆"]

  tab.click("Dress it again")
  toss(tab, head, 610.0, 440.0)
  expect tab.is_visible("Played by Margot")
}

test "a spare figure costs the third star" {
  set_time_limit(120s)
  tab = open_game()
  toss(tab, head, 610.0, 440.0)
  toss(tab, head, 620.0, 440.0)
  toss(tab, hand, 330.0, 440.0)
  expect tab.has_text(css("#caption"), "Hugo has found a seat, and it is Margot.")
  expect tab.texts(css("#verdict .rating")) == ["★★☆"]
}

test "once the minute has run out, dressing it again asks first, unless the window is empty" {
  set_time_limit(240s)
  tab = open_game()
  toss(tab, head, 610.0, 440.0)
  wait(60s)
  tab.click("Dress it again")
  expect tab.is_visible("Dress Monday's window again?")
  tab.click("Keep it")
  for is_reloaded in [false, true] {
    if is_reloaded { tab.reload() }
    expect placed_count(tab) == 1 and tab.texts(css("#verdict .rating")) == ["★☆☆"]
    expect tab.has_text(css("#caption"), "Margot, the hostess, sits beautifully on the chair.")
  }

  tab.click("Dress it again")
  tab.click("Empty the window")
  expect placed_count(tab) == 0 and seconds(tab) == 60

  tab.set_frame_rate(10)
  pick_up(tab, head)
  wait(61s)
  tab.pointer_up()
  tab.click("Dress it again")
  expect tab.count(css("dialog")) == 0 and seconds(tab) == 60
}

test "one role of Saturday's five earns no star, and Sunday's shop has no day to go on to" {
  set_time_limit(120s)
  tab = open_game()
  tab.click(css("#circus"))
  toss(tab, head, 670.0, 440.0)
  tab.click("Open the shop")
  expect tab.texts(css("#verdict .rating")) == ["☆☆☆"]
  expect tab.texts(css("#verdict q")) == ["My office, please."]
  expect tab.texts(css("#caption")) == [
    "Margot, the aerialist, lounges on the moon without a care. "
      + "We regret that the acrobat, the clown, the lion and the ringmaster could not attend.",
  ]

  tab.click("On to Sunday")
  toss(tab, head, 360.0, 440.0)
  tab.click("Open the shop")
  expect tab.count(css(".onlooker")) == 3
  expect tab.texts(css(".placard button")) == ["Dress it again"]
}
