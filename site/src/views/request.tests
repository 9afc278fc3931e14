import test_tabs { css }
import ../playing { drawn_at, hand, head, open_game, toss }

with test_tabs

test "the request lists each role and its conditions" {
  tab = open_game()
  expect tab.texts(css(".role h3")) == ["The hostess, sitting", "The late guest, waving"]
  expect tab.texts(css(".needs"))[0] == "seat on furniture · back upright · hips bent"
  expect tab.is_visible("0 of 2 roles filled.")
}

test "a figure that sits and waves fills one role, and the other says why it's empty" {
  tab = open_game()
  toss(tab, hand, 600.0, 440.0)
  expect tab.texts(css(".standing"))
    == ["Played by Margot", "Margot would do, but is already the hostess"]
  expect tab.is_visible("1 of 2 roles filled.")
}

test "a figure that sits down short of the chair is told what it lacks" {
  tab = open_game()
  toss(tab, head, 500.0, 440.0)
  expect tab.texts(css(".standing")) == ["Margot only lacks: seat on furniture"]
  expect tab.is_visible("0 of 2 roles filled.")
}

test "the angle that a near miss quotes is the one that's drawn" {
  set_time_limit(120s)
  tab = open_game()
  tab.click(css("#proposal"))
  toss(tab, head, 760.0, 310.0)
  tab.click("Turn around")
  toss(tab, head, 440.0, 440.0)

  hips = drawn_at(tab, "#placed .outfit-1 .hips")
  neck = drawn_at(tab, "#placed .outfit-1 .head")
  lean = (neck[0] - hips[0]).atan2(hips[1] - neck[1]).to_degrees()
  said = tab.texts(css(".standing"))[1]
  expect said.strip_prefix("Hugo only lacks: back upright (") is some(rest)
    and rest.cut_text("°").0.to_float() is some(quoted)
    and quoted.is_near(lean, 0.7)
}
