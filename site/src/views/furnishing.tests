import test_tabs { BrowserTab, css, wait }
import ../playing {
  furniture, head, let_go, line, open_sunday, pick_up, picture, placed_count, slide, toss,
  usual_furniture,
}

with test_tabs

// Drags whatever is at this height over `from`.
fn drag(tab: BrowserTab, from: F64, to: F64, y: F64 = 460.0) {
  pick_up(tab, (from, y))
  let_go(tab, to, y)
}

fn can_arrange(tab: BrowserTab) -> Bool {
  tab.is_visible("Usual furniture") and tab.is_enabled("Usual furniture")
}

test "pieces are added where there's room, slid where they fit, and kept" {
  set_time_limit(120s)
  tab = open_sunday()
  tab.click("Add the chaise")
  expect tab.is_visible("There's no room for the chaise.") and furniture(tab) == usual_furniture
  tab.click("Add the table")
  tab.click("Add the plinth")
  expect not tab.is_visible("There's no room for the chaise.")
  others = "chair 370, table 467, ladder 810, plinth 305, bath 590"

  drag(tab, 620.0, 676.0, y: 320.0)
  expect furniture(tab) == "{others}, moon 620"
  expect tab.is_visible("The moon doesn't fit there, and has gone back.")
  drag(tab, 620.0, 675.0, y: 320.0)
  expect furniture(tab) == "{others}, moon 675"
  drag(tab, 675.0, 370.0, y: 320.0)
  tab.reload()
  expect furniture(tab) == "{others}, moon 370"

  tab.click("Usual furniture")
  expect furniture(tab) == usual_furniture
  tab.reload()
  expect furniture(tab) == usual_furniture
}

test "pieces meet each other and the glass, and then stay put under a figure" {
  set_time_limit(120s)
  tab = open_sunday()
  for noun in ["bath", "moon", "ladder"] { tab.click("Remove the {noun}") }

  // A piece doesn't jump to the pointer, wherever it's taken hold of.
  drag(tab, 400.0, 650.0)
  tab.click("Add the table")
  expect furniture(tab) == "chair 620, table 545"
  drag(tab, 545.0, 715.0)
  expect furniture(tab) == "chair 620, table 545"
  drag(tab, 545.0, 716.0)
  expect furniture(tab) == "chair 620, table 716"
  drag(tab, 716.0, 1100.0)
  expect furniture(tab) == "chair 620, table 834"
  drag(tab, 834.0, 770.0)

  toss(tab, head, 610.0, 440.0)
  drag(tab, 770.0, 820.0)
  expect not can_arrange(tab)
  tab.reload()
  expect tab.texts(css("li.extra")) == ["Margot is sitting."]
  expect furniture(tab) == "chair 620, table 770"
}

test "the keys carry a piece past another, and it goes back if it's let go where it doesn't fit" {
  tab = open_sunday()
  tab.focus("Slide the chair")
  for _ in 0..10 { tab.press("right") }
  expect furniture(tab).starts_with("chair 520,") and tab.count(css(".misfit")) == 1
  tab.press(each("enter", "escape", "tab"))
  expect furniture(tab) == usual_furniture and tab.count(css(".width")) == 0

  tab.click("Remove the ladder")
  tab.focus("Slide the chair")
  for _ in 0..25 { tab.press("right") }
  for key in ["left", "shift+right", "shift+left", "shift+left", "enter"] { tab.press(key) }
  tab.reload()
  expect furniture(tab) == "chair 729, bath 590, moon 620"
}

test "on a slider, the down and up arrows carry a piece as the left and right ones do" {
  tab = open_sunday()
  tab.focus("Slide the chair")
  for key in ["down", "down", "up", "shift+up", "enter"] { tab.press(key) }
  tab.reload()
  expect furniture(tab) == usual_furniture.replace("chair 370", "chair 356")
}

test "a slider moves its piece, and goes back with it" {
  tab = open_sunday()
  slide(tab, "moon", 676)
  expect furniture(tab) == usual_furniture and tab.value("Slide the moon") == "620"
  slide(tab, "moon", 283)
  tab.reload()
  expect furniture(tab).ends_with("moon 283")
}

test "a slider that's dragged carries its piece past the others" {
  tab = open_sunday()
  tab.click("Remove the ladder")
  box = tab.bounding_box("Slide the chair")
  tab.point_at("Slide the chair", box.width * 0.2, box.height / 2.0)
  tab.pointer_down()
  tab.point_at("Slide the chair", box.width * 0.6, box.height / 2.0)
  expect tab.count(css(".misfit")) == 1
  tab.point_at("Slide the chair", box.width + 20.0, box.height / 2.0)
  tab.pointer_up()
  tab.reload()
  expect furniture(tab) == "chair 830, bath 590, moon 620"
}

test "a piece can be dragged while a slider has the focus" {
  tab = open_sunday()
  tab.focus("Slide the chair")
  tab.press("left")
  drag(tab, 355.0, 300.0)
  expect furniture(tab).starts_with("chair 300,")
}

test "on a phone, the window is in sight while the last slider is" {
  tab = open_sunday()
  tab.resize(340, 700)
  tab.focus("Slide the moon")
  (window, slider) = (tab.bounding_box(picture), tab.bounding_box("Slide the moon"))
  expect 0.0 <= window.y and window.y + window.height < slider.y < 700.0
  expect not tab.overflows_horizontally(css("html"))
}

test "a finger slides a piece, a second finger is ignored, and an interrupted touch puts it back" {
  tab = open_sunday()
  tab.finger_down(picture, 370.0, 460.0)
  tab.finger_move(picture, 300.0, 460.0)
  tab.finger_down(picture, 810.0, 400.0, finger: 2)
  tab.finger_up(finger: 2)
  expect furniture(tab) == "chair 300, ladder 810, bath 590, moon 620"
  tab.cancel_touch()
  expect furniture(tab) == usual_furniture

  tab.finger_down(picture, 370.0, 460.0)
  tab.finger_move(picture, 0.0, 460.0)
  tab.finger_up()
  tab.reload()
  expect furniture(tab).starts_with("chair 249,")
}

test "a bare window is kept, and only an empty, unfinished Sunday can be arranged" {
  tab = open_sunday()
  for noun in ["chair", "bath", "moon", "ladder"] { tab.click("Remove the {noun}") }
  tab.reload()
  expect furniture(tab) == ""
  tab.press("1")
  expect not can_arrange(tab)
  wait(1s)
  tab.press("space")
  expect not can_arrange(tab)
  wait(6s)
  tab.click("Take back")
  expect can_arrange(tab)

  tab.click(css("#tea"))
  expect not can_arrange(tab) and furniture(tab) == "chair 620, table 770"
}

test "a piece that's being dragged goes back if a mannequin is grabbed, or another tab lands one" {
  set_time_limit(120s)
  tab = open_sunday()
  pick_up(tab, (370.0, 460.0))
  tab.point_at(picture, 300.0, 460.0)
  if each(true, false) { tab.press("1") } else { toss(open_sunday(), head, 360.0, 440.0) }
  expect furniture(tab) == usual_furniture
  before = placed_count(tab)
  let_go(tab, 300.0, 460.0)
  tab.reload()
  expect furniture(tab) == usual_furniture and placed_count(tab) == before
}

test "two tabs arrange the same window" {
  (first, second) = (open_sunday(), open_sunday())
  first.click("Add the table")
  second.click("Add the plinth")
  expect furniture(first) == "chair 370, table 467, ladder 810, plinth 305, bath 590, moon 620"
  expect furniture(second) == furniture(first)
}

test "a piece that the keys have moved stays there when the mannequin is grabbed in the picture" {
  set_time_limit(120s)
  tab = open_sunday()
  tab.focus("Slide the chair")
  for _ in 0..4 { tab.press("left") }
  moved = usual_furniture.replace("chair 370", "chair 310")
  always(() => furniture(tab) == moved, () => toss(tab, head, 300.0, 440.0))
  tab.reload()
  expect furniture(tab) == moved and line(tab) == "Margot is sitting."
}

// What a player may do next, without letting go of a slider first.
type Next =
  | press_mannequin
  | touch_mannequin
  | press_window
  | touch_window
  | press_slider
  | touch_slider
  | click_button
  | tap_button
  | press_key
  | change_day

fn go_on(tab: BrowserTab, next: Next) {
  match next {
    :press_mannequin => pick_up(tab, head)
    :touch_mannequin => tab.finger_down(picture, head.0, head.1)
    :press_window => pick_up(tab, (300.0, 150.0))
    :touch_window => tab.finger_down(picture, 300.0, 150.0)
    :press_slider => {
      tab.point_at("Slide the moon", 3.0, 8.0)
      tab.pointer_down()
      tab.pointer_up()
    }
    :touch_slider => {
      tab.finger_down("Slide the moon", 3.0, 8.0)
      tab.finger_up()
    }
    :click_button => tab.click("Head")
    :tap_button => tab.tap("Head")
    :press_key => tab.press("1")
    :change_day => {
      tab.click(css("#tea"))
      tab.click(css("#after_hours"))
    }
  }
}

test "whatever comes next, a piece that the keys carry stays if it fits, and goes back if not" {
  set_time_limit(120s)
  next = each(Next.all)

  // The chair meets the bath at 463.
  (key, presses, place) = each(("left", 4, 310), ("right", 6, 460), ("right", 10, 370))
  tab = open_sunday()
  tab.focus("Slide the chair")
  for _ in 0..presses { tab.press(key) }
  go_on(tab, next)
  moon = if next is :press_slider | :touch_slider { 283 } else { 620 }
  expected = "chair {place}, ladder 810, bath 590, moon {moon}"
  expect furniture(tab) == expected and tab.count(css(".width")) == 0
  expect (tab.count(css("#target")) == 1)
    == (next is :press_mannequin | :touch_mannequin | :click_button | :tap_button | :press_key)
  tab.reload()
  expect furniture(tab) == expected
}
