import test_tabs { css, open_blank_tab, wait }
import ../playing { head, open_game, placed_count, toss }

with test_tabs

test "a day's best stars outlast a worse try and a reload" {
  tab = open_game()
  toss(tab, head, 610.0, 440.0)
  tab.click("Open the shop")
  tab.click("Dress it again")
  tab.click("Empty the window")
  toss(tab, head, 350.0, 440.0)
  tab.click("Open the shop")
  expect tab.texts(css("#verdict .rating")) == ["☆☆☆"]
  tab.reload()
  expect tab.texts(css("nav .rating"))[..2] == ["★☆☆", "☆☆☆"]
}

test "a mannequin that's in the air doesn't land in the next day's window" {
  tab = open_game()
  tab.press("1")
  tab.press("space")
  wait(300ms)
  tab.click(css("#spa"))
  wait(8s)
  expect tab.is_visible("A Day at the Spa") and tab.count(css("#stage [data-kind=bath]")) == 1
  expect placed_count(tab) == 0 and tab.texts(css("#seconds")) == ["60"]
}

test "Sunday has no clock and no verdict, but still gets a caption" {
  tab = open_game()
  tab.click(css("#after_hours"))
  toss(tab, head, 360.0, 440.0)
  expect tab.texts(css("li.extra")) == ["Margot is sitting."]
  tab.click("Open the shop")
  expect tab.is_visible("Margot sits beautifully on the chair.")
  expect tab.count(css("#seconds, #verdict")) == 0
}

test "saved stars that can't be right are ignored" {
  tab = open_blank_tab()
  tab.store(:local, "progress", `{"best_stars":{"tea":9}}`)
  tab.visit("/")
  expect tab.texts(css("#tea .rating")) == ["☆☆☆"]
}

test "Sunday's list and the tag name each figure's own pose, as figures come and go" {
  set_time_limit(120s)
  tab = open_game()
  tab.click(css("#after_hours"))
  toss(tab, head, 360.0, 440.0)
  toss(tab, head, 370.0, 440.0)
  expect tab.texts(css("li.extra")) == ["Margot is sitting.", "Hugo is almost sitting on a friend."]
  expect tab.count(css(".tag", text: "almost sitting on a friend")) == 1
  expect tab.is_visible("Hugo is almost sitting on a friend. Missing: seat on an earlier figure.")
  tab.click("Take back")
  expect tab.texts(css("li.extra")) == ["Margot is sitting."]
  tab.click("Take back")
  expect tab.count(css("li.extra, .tag")) == 0
}
