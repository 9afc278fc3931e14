// Steps that the page tests share.
import test_tabs { BrowserTab, css, open_blank_tab, open_tab, role, wait }
import ./rules/body { Part }
import ./rules/room { Furniture }

pub const picture = role(:img, "The shop window")

// Where the waiting mannequin's parts are, while it faces left.
pub const head = (135.0, 340.0)
pub const hand = (101.0, 409.0)
pub const hips = (135.0, 408.0)
pub const far_shin = (150.0, 476.0)
pub const foot = (106.0, 495.0)

pub fn open_game() -> BrowserTab {
  tab = open_tab("/")
  tab.set_frame_rate(10)
  tab
}

// Goes to a link, given the text that follows its `#`.
pub fn follow(tab: BrowserTab, text: Str) {
  tab.visit("/#{text}")
  tab.set_frame_rate(10)
}

// The same, in a new tab. Tabs share what's saved only if they have the same `browser`.
pub fn open_link(text: Str, browser: Str = "tab") -> BrowserTab {
  tab = open_blank_tab(browser: browser)
  follow(tab, text)
  tab
}

// The text that follows the `#` of the link that the form shows.
pub fn made_link(tab: BrowserTab) -> Text {
  tab.value("Your link").cut('#').1 else panic("the link carries nothing")
}

pub fn pick_up(tab: BrowserTab, part: (F64, F64)) {
  tab.point_at(picture, part.0, part.1)
  tab.pointer_down()
}

pub fn let_go(tab: BrowserTab, x: F64, y: F64) {
  tab.point_at(picture, x, y)
  tab.pointer_up()
}

pub fn click_at(tab: BrowserTab, at: (F64, F64)) {
  pick_up(tab, at)
  tab.pointer_up()
}

pub fn press_times(tab: BrowserTab, key: Str, times: Int) {
  for _ in 0..times { tab.press(key) }
}

// The line of commentary under the window.
pub fn line(tab: BrowserTab) -> Text { tab.texts(css("#commentary"))[0] }

pub fn placed_count(tab: BrowserTab) -> Int { tab.count(css("#placed .mannequin")) }

// What the figures inside an element wear, from back to front. Margot has 0, Hugo 1, and so on.
pub fn outfits(tab: BrowserTab, inside: Str) -> List<Int> {
  List.filled_by(tab.count(css("{inside} > .mannequin")), at => {
    worn = [0, 1, 2, 3, 4, 5, 6, 7].first_where(
      outfit => tab.count(css("{inside} > .outfit-{outfit}:nth-child({at + 1} of .mannequin)")) == 1
    )
    worn else panic("a figure has no outfit")
  })
}

// Throws a mannequin with a steady hand, and waits until it's part of the window.
pub fn toss(tab: BrowserTab, part: (F64, F64), x: F64, y: F64) {
  before = placed_count(tab)
  pick_up(tab, part)
  wait(2s)
  let_go(tab, x, y)
  for _ in 0..8 {
    if placed_count(tab) == before { wait(1s) }
  }

  expect placed_count(tab) == before + 1
}

// The same, after turning it around, which mirrors its parts about its hips.
pub fn toss_turned(tab: BrowserTab, part: (F64, F64), x: F64, y: F64) {
  tab.click("Turn around")
  toss(tab, (2.0 * hips.0 - part.0, part.1), x, y)
}

// Where a part is drawn, as x, y and its heading.
pub fn drawn_at(tab: BrowserTab, selector: Str) -> List<F64> {
  transform = tab.attribute(css(selector), "transform") else panic("a part has no transform")
  transform.replace("(", " ").replace(")", " ").split(' ').list().filter_map(it => it.to_float())
}

// Where each part of one figure is drawn.
pub fn limbs(tab: BrowserTab, figure: Str) -> List<List<F64>> {
  Part.all.map(part => drawn_at(tab, "{figure} .{part.name}"))
}

// The same for every placed figure, if they came out of stock in order.
pub fn placed_limbs(tab: BrowserTab) -> List<List<List<F64>>> {
  List.filled_by(placed_count(tab), outfit => limbs(tab, "#placed .outfit-{outfit}"))
}

// The window's furniture as it's drawn, such as "chair 620, table 770".
pub fn furniture(tab: BrowserTab) -> Text {
  Furniture.all
    .filter_map(kind => {
      piece = "#stage [data-kind={kind.name}]"
      if tab.count(css(piece)) == 0 { none } else { "{kind.noun} {drawn_at(tab, piece)[0]}" }
    })
    .join(", ")
}

pub const usual_furniture = "chair 370, ladder 810, bath 590, moon 620"

pub fn open_sunday() -> BrowserTab {
  tab = open_game()
  tab.click(css("#after_hours"))
  tab
}

// Moves a piece by its slider.
pub fn slide(tab: BrowserTab, noun: Str, x: Int) {
  tab.type("Slide the {noun}", "{x}")
  tab.press("enter")
}

// Sunday, with Margot sitting on the chair, and Hugo waving and fainting.
pub fn open_tea_for_two() -> BrowserTab {
  tab = open_sunday()
  for noun in ["bath", "moon", "ladder"] { tab.click("Remove the {noun}") }
  slide(tab, "chair", 620)
  tab.click("Add the table")
  slide(tab, "table", 770)
  toss(tab, head, 610.0, 440.0)
  toss(tab, hand, 380.0, 440.0)
  tab
}

pub fn seconds(tab: BrowserTab) -> Int {
  tab.texts(css("#seconds"))[0].to_int() else panic("the clock shows no number")
}

pub fn shown_day(tab: BrowserTab) -> Text? { tab.attribute(css("nav [aria-current=true]"), "id") }
