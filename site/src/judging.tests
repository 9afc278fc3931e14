// What the page says of figures that come close to a pose, without being in it.
import test_tabs { css }
import ./playing { hand, head, hips, line, open_game, open_sunday, toss, toss_turned }

with test_tabs

const no_seat = "Margot is almost sitting. Missing for the hostess: seat on furniture."

test "a figure that kneels on the chair isn't the hostess, so the shop stays shut" {
  set_time_limit(120s)
  tab = open_game()
  toss_turned(tab, head, 660.0, 440.0)
  expect line(tab) == no_seat and tab.is_visible("Margot only lacks: seat on furniture")
  toss(tab, hand, 330.0, 440.0)
  expect tab.is_visible("Played by Hugo") and tab.is_visible("1 of 2 roles filled.")
  expect tab.is_visible("Open the shop")
}

test "a figure with a knee against the chair's edge, or on the chair's back, isn't the hostess" {
  (x, y) = each((600.0, 440.0), (580.0, 260.0))
  tab = open_game()
  toss_turned(tab, hand, x, y)
  expect line(tab).ends_with("Missing for the hostess: seat on furniture.")
  expect tab.is_visible("0 of 2 roles filled.")
}

test "kneeling on a friend isn't sitting on her" {
  set_time_limit(120s)
  tab = open_game()
  toss(tab, head, 610.0, 440.0)
  expect line(tab) == "Margot is sitting, and plays the hostess."
  toss_turned(tab, head, 660.0, 440.0)
  expect line(tab) == "Hugo is almost sitting. Missing: seat on furniture."
  tab.click("Take back")
  toss(tab, head, 620.0, 440.0)
  expect line(tab) == "Hugo is sitting on a friend, and has no role."
}

test "a figure that lies or stands beside the bath isn't in it" {
  set_time_limit(120s)
  tab = open_game()
  tab.click(css("#spa"))
  toss_turned(tab, hand, 550.0, 320.0)
  expect line(tab) == "Margot is waving, and plays the lifeguard."
  tab.click("Take back")
  toss_turned(tab, hips, 520.0, 440.0)
  expect line(tab) == "Margot is lounging, and plays the bather."
  tab.click("Take back")
  toss(tab, head, 420.0, 440.0)
  tab.click("Open the shop")
  expect tab.texts(css("#caption"))[0].starts_with("Margot is modern art.")
}

test "a figure that touches nobody is almost sitting, and not almost sitting on a friend" {
  set_time_limit(120s)
  tab = open_sunday()
  name = each("Margot", "Hugo")
  if name == "Hugo" { toss(tab, head, 360.0, 440.0) }
  toss(tab, head, 600.0, 200.0)
  expect line(tab) == "{name} is almost sitting. Missing: seat on furniture."
  expect tab.texts(css(".tag")) == ["almost sitting"]
  expect tab.texts(css("li.extra")).last() == "{name} is almost sitting."
}

test "a figure that touches nobody is almost sitting on a friend if an empty role asks for that" {
  tab = open_game()
  tab.click(css("#circus"))
  toss(tab, head, 580.0, 200.0)
  expect line(tab)
    == "Margot is almost sitting on a friend. Missing for the clown: seat on an earlier figure."
}
