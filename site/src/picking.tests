// Choosing which figure to take back.
import json
import test_tabs { BrowserTab, becomes_true, css, open_blank_tab, wait }
import ./playing {
  click_at, drawn_at, foot, hand, head, hips, let_go, line, made_link, open_game, open_link,
  open_sunday, outfits, pick_up, picture, placed_count, seconds, toss,
}
import ./rules/throwing { crowded_sunday }

with test_tabs

fn listed(tab: BrowserTab) -> List<Text> { tab.texts(css("li.extra")) }

// The name that's shown, or "" if nobody is picked. The mark and the button have to agree with it.
fn picked(tab: BrowserTab) -> Text {
  shown = tab.texts(css("#name-tag"))
  expect tab.count(css("#placed [filter]")) == shown.size
  expect tab.is_visible("Open the shop") == tab.is_visible("Take back {shown.join("")}".trim())
  shown.join("")
}

fn hips_of(tab: BrowserTab, outfit: Int) -> (F64, F64) {
  at = drawn_at(tab, "#placed .outfit-{outfit} .hips")
  (at[0], at[1])
}

fn click_margot(tab: BrowserTab) { click_at(tab, hips_of(tab, 0)) }

// Monday, with Margot fainting and Hugo on the chair.
fn open_bad_start() -> BrowserTab {
  tab = open_game()
  toss(tab, hips, 330.0, 440.0)
  toss(tab, head, 610.0, 440.0)
  tab
}

test "a bad first throw is picked, taken back and thrown again, for three stars" {
  set_time_limit(180s)
  tab = open_bad_start()
  click_margot(tab)
  expect line(tab) == "Margot is fainting, and has no role." and picked(tab) == "Margot"
  expect tab.count(css("#placed .outfit-0[filter]")) == 1
  tab.click("Take back Margot")
  expect tab.is_visible("7 left") and tab.is_visible("Played by Hugo") and picked(tab) == ""
  expect outfits(tab, "#placed") == [1] and outfits(tab, ".filled .sketch") == [1]
  expect outfits(tab, "#current") == [0]
  tab.click("Handbook")
  expect tab.texts(css(".struck h4")).has("fainting ✓")
  tab.click("Close")

  toss(tab, hand, 330.0, 440.0)
  expect tab.texts(css("#verdict .rating")) == ["★★★"]
  expect tab.texts(css("#caption")) == [
    "Hugo, the hostess, sits beautifully on the chair. "
      + "Margot, the late guest, waves bravely at the passers-by.",
  ]
}

test "the second of three figures is taken back by the keys, and is the latest when thrown again" {
  set_time_limit(180s)
  tab = open_sunday()
  toss(tab, head, 360.0, 440.0)
  tab.press("t")
  toss(tab, hips, 600.0, 300.0)
  toss(tab, head, 800.0, 300.0)
  tab.press("p")
  tab.press("p")
  expect line(tab) == "Hugo is lounging."
  tab.press("z")
  for _ in 0..2 {
    expect listed(tab) == ["Margot is sitting.", "Odette is upside down."]
    expect tab.is_visible("6 left") and outfits(tab, "#placed") == [0, 2]
    expect outfits(tab, "#current") == [1]
    tab.reload()
  }

  tab.press("t")
  toss(tab, hips, 600.0, 300.0)
  expect listed(tab) == ["Margot is sitting.", "Odette is upside down.", "Hugo is lounging."]
  expect outfits(tab, "#current") == [3]
  tab.press("z")
  expect outfits(tab, "#placed") == [0, 2]
  tab.press("z")
  expect outfits(tab, "#placed") == [0]
}

test "whoever is in the way of a request is taken back, and the link keeps the others' names" {
  set_time_limit(240s)
  maker = open_sunday()
  toss(maker, head, 600.0, 200.0)
  toss(maker, head, 360.0, 440.0)
  maker.press("t")
  toss(maker, hips, 580.0, 450.0)
  maker.click("Make it a request")
  expect maker.has_text(css("#hitch"), "Margot is in the way.")
  click_margot(maker)
  maker.click("Take back Margot")
  maker.click("Make it a request")
  expect maker.texts(css(".casting > div > label")) == ["Hugo is the", "Odette is the"]
  expect outfits(maker, "#figure-0 .portrait") == [1]
    and outfits(maker, "#figure-1 .portrait") == [2]
  maker.type("Hugo is the", "aunt")
  maker.type("Odette is the", "aunt")
  maker.click("Make the link")
  expect maker.texts(css("#fault")) == ["Hugo and Odette can't have the same role."]
  maker.type("Odette is the", "uncle")
  for number in 0..2 {
    maker.click(css("#figure-{number} .choices label", text: "sitting"))
  }

  maker.click("Make the link")

  tab = open_link(made_link(maker), browser: "friend")
  expect outfits(tab, "#current") == [0]
  toss(tab, head, 360.0, 440.0)
  click_margot(tab)
  expect line(tab) == "Margot is sitting, and plays the aunt." and picked(tab) == "Margot"
  tab.click("Open the shop")
  tab.click("See how it was done")
  expect outfits(tab, "#placed") == [1, 2] and picked(tab) == ""
  expect tab.texts(css(".standing")) == ["Played by Hugo", "Played by Odette"]
  expect tab.texts(css("#caption")) == [
    "Hugo, the aunt, sits beautifully on the chair. Odette, the uncle, sits beautifully in the bath.",
  ]
}

test "on a phone, a tap picks, a role goes to whoever is left, and the clock stays stopped" {
  set_time_limit(180s)
  tab = open_blank_tab()
  tab.add_touch_screen()
  tab.visit("/")
  tab.set_frame_rate(10)
  toss(tab, hand, 330.0, 440.0)
  toss(tab, hand, 700.0, 440.0)
  expect tab.texts(css(".filled .standing")) == ["Played by Margot"]
  expect line(tab) == "Hugo is waving and lounging, and has no role."
  tab.resize(340, 700)
  tab.reload()
  noted = seconds(tab)

  // A finger that's a little wide of her will do.
  (x, y) = hips_of(tab, 0)
  tab.finger_down(picture, x, y + each(0.0, 28.0))
  tab.finger_up()
  expect picked(tab) == "Margot" and not tab.overflows_horizontally(css("html"))
  tab.tap("Take back Margot")
  expect tab.texts(css(".filled .standing")) == ["Played by Hugo"]
  wait(3s)
  expect seconds(tab) == noted
}

test "P goes round, and a pick ends at Escape, an empty click, a grab, a landing or the opening" {
  set_time_limit(180s)
  tab = open_bad_start()
  for name in ["Margot", "Hugo", "Margot"] {
    tab.press("p")
    expect picked(tab) == name
  }

  tab.press("escape")
  expect picked(tab) == "" and line(tab) == "Hugo is sitting, and plays the hostess."
  click_margot(tab)
  expect picked(tab) == "Margot"
  click_at(tab, (400.0, 150.0))
  expect picked(tab) == ""
  click_margot(tab)
  pick_up(tab, head)
  tab.press("p")
  expect picked(tab) == "" and line(tab).starts_with("You have Odette by the head.")

  wait(2s)
  let_go(tab, 780.0, 300.0)
  click_margot(tab)
  expect line(tab) == "Margot is fainting, and has no role."
  if each(true, false) { tab.press("z") } else { tab.click("Take back Margot") }
  expect line(tab) == "Odette is still landing. Margot can't be taken back yet."
  expect picked(tab) == "Margot" and placed_count(tab) == 2
  expect becomes_true(8s, () => placed_count(tab) == 3)
  expect picked(tab) == "" and line(tab).starts_with("Odette is ")

  click_margot(tab)
  tab.click("Open the shop")
  expect picked(tab) == ""
  click_margot(tab)
  tab.press("p")
  expect picked(tab) == ""
}

test "a pick ends when its day is left, reloaded or dressed again" {
  set_time_limit(180s)
  tab = open_game()
  toss(tab, head, 610.0, 440.0)
  tab.press("p")
  tab.click(css("#tea"))
  expect picked(tab) == "Margot"
  tab.click(css("#spa"))
  tab.click(css("#tea"))
  expect picked(tab) == ""
  tab.press("p")
  tab.reload()
  expect picked(tab) == ""
  tab.press("p")
  tab.click("Dress it again")
  tab.click("Empty the window")
  expect picked(tab) == ""
}

test "a click on a figure throws the one that's held, and picks nobody" {
  set_time_limit(120s)
  tab = open_game()
  toss(tab, head, 610.0, 440.0)
  tab.press("1")
  click_margot(tab)
  expect picked(tab) == "" and line(tab) == "There goes Hugo…"
}

test "a press on a figure that reaches into the stockroom picks it, and one that just misses grabs" {
  set_time_limit(120s)
  tab = open_game()
  toss(tab, foot, 280.0, 490.0)

  // Margot's shin lies here, within reach of Hugo's heel.
  click_at(tab, (176.0, 486.0))
  expect picked(tab) == "Margot"
  click_at(tab, (176.0, 497.0))
  expect picked(tab) == "" and line(tab).starts_with("You have Hugo")
}

test "where two figures overlap the one in front is picked, and the one beneath has to stay" {
  set_time_limit(180s)
  tab = open_game()
  toss(tab, head, 610.0, 440.0)
  toss(tab, head, 610.0, 440.0)

  // The back of Hugo's head covers Margot's cap here.
  click_at(tab, (646.0, 361.0))
  expect picked(tab) == "Hugo"
  click_margot(tab)
  tab.press("z")
  expect line(tab) == "Hugo would fall without Margot. Take Hugo back first."
  expect picked(tab) == "Margot" and placed_count(tab) == 2
  click_margot(tab)
  expect line(tab) == "Margot is sitting, and plays the hostess."
  tab.reload()
  expect placed_count(tab) == 2
}

test "a figure that a later one leans on can't be taken back" {
  set_time_limit(180s)
  tab = open_game()
  tab.click(css("#friends"))
  toss(tab, head, 520.0, 310.0)
  toss(tab, hips, 460.0, 310.0)
  tab.press("p")
  tab.press("z")
  expect line(tab) == "Hugo wouldn't be leaning on a friend without Margot. Take Hugo back first."
  expect tab.is_visible("2 of 3 roles filled.")
}

test "a held mannequin keeps its name and outfit when another is taken back" {
  set_time_limit(120s)
  tab = open_game()
  toss(tab, hips, 330.0, 440.0)
  tab.press("1")
  tab.press("z")
  expect line(tab).starts_with("You have Hugo") and outfits(tab, "#current") == [1]
  wait(2s)
  click_at(tab, (610.0, 440.0))
  expect becomes_true(8s, () => tab.is_visible("Played by Hugo"))
  expect outfits(tab, "#current") == [0]
}

test "if another tab has taken the picked figure back, nobody goes in its place" {
  set_time_limit(180s)
  tab = open_bad_start()
  both = tab.stored(:local, "window/tea")
  tab.press("p")
  tab.press("z")
  only_hugo = tab.stored(:local, "window/tea")
  tab.store(:local, "window/tea", both)

  tab.press("p")
  expect picked(tab) == "Margot"
  tab.store(:local, "window/tea", only_hugo, is_heard: false)
  tab.click("Take back Margot")
  expect outfits(tab, "#placed") == [1] and picked(tab) == ""
}

test "a full window fits the smallest phone whoever is picked, and can lose its first figure" {
  set_time_limit(180s)
  sunday = crowded_sunday()
  tab = open_blank_tab()
  tab.store(:local, "day", "after_hours")
  tab.store(:local, "window/after_hours", json.fill(`{"window":?,"tab":""}`, sunday.kept()))
  tab.visit("/")
  tab.resize(320, 700)
  for name in [
    "Margot", "Hugo", "Odette", "Felix", "Prudence", "Otto", "Vivian", "Basil", "Margot",
  ] {
    tab.press("p")
    expect picked(tab) == name and not tab.overflows_horizontally(css("html"))
  }

  tab.press("z")
  expect tab.is_visible("1 left")
  tab.reload()
  expect outfits(tab, "#placed") == [1, 2, 3, 4, 5, 6, 7] and outfits(tab, "#current") == [0]
}
