// Each day keeps its own window.
import test_tabs { BrowserTab, css, wait }
import ./playing { drawn_at, hand, head, let_go, open_game, pick_up, placed_count, toss }
import ./rules/body { Part }

with test_tabs

const tea_caption = "Margot, the hostess, sits beautifully on the chair. "
  + "Hugo, the late guest, waves bravely at the passers-by."

fn seconds(tab: BrowserTab) -> Int {
  tab.texts(css("#seconds"))[0].to_int() else panic("the clock shows no number")
}

fn shown_day(tab: BrowserTab) -> Text? { tab.attribute(css("nav [aria-current=true]"), "id") }

fn margot(tab: BrowserTab) -> List<List<F64>> {
  Part.all.map(part => drawn_at(tab, "#placed .outfit-0 .{part.name}"))
}

test "pressing the lit day does nothing" {
  tab = open_game()
  toss(tab, head, 610.0, 440.0)
  before = seconds(tab)
  tab.click(css("#tea"))
  expect tab.is_visible("Played by Margot") and tab.is_visible("7 left")
  wait(3s)
  expect seconds(tab) == before - 3
}

test "a window waits with its clock stopped, and can be finished later" {
  set_time_limit(120s)
  tab = open_game()
  toss(tab, head, 610.0, 440.0)
  (noted, drawn) = (seconds(tab), margot(tab))
  tab.click(css("#friends"))
  wait(10s)
  tab.click(css("#tea"))
  tab.reload()
  wait(5s)
  expect shown_day(tab) == "tea" and placed_count(tab) == 1
  expect margot(tab) == drawn and seconds(tab) == noted

  toss(tab, hand, 380.0, 440.0)
  expect seconds(tab) < noted
  expect tab.texts(css("#caption")) == [tea_caption]
  expect tab.texts(css("#verdict .rating")) == ["★★★"]
}

test "a finished window stays finished, until it's dressed again" {
  set_time_limit(120s)
  tab = open_game()
  toss(tab, head, 610.0, 440.0)
  toss(tab, hand, 380.0, 440.0)
  tab.click("On to Tuesday")
  tab.reload()
  expect shown_day(tab) == "friends"
  tab.click(css("#tea"))
  expect tab.texts(css("#caption")) == [tea_caption]
  expect tab.texts(css("#verdict .rating")) == ["★★★"]

  tab.click("Dress it again")
  expect tab.is_visible("8 left") and seconds(tab) == 60
  expect tab.texts(css("#tea .rating")) == ["★★★"]
  tab.reload()
  expect tab.is_visible("8 left") and seconds(tab) == 60
}

test "a mannequin that's in the air when its day is left goes back into stock" {
  set_time_limit(120s)
  tab = open_game()
  tab.click(css("#after_hours"))
  toss(tab, head, 360.0, 440.0)
  pick_up(tab, head)
  wait(2s)
  let_go(tab, 600.0, 300.0)
  wait(300ms)
  tab.click(css("#circus"))
  wait(8s)
  expect placed_count(tab) == 0 and tab.is_visible("8 left")
  tab.click(css("#after_hours"))
  wait(8s)
  expect tab.texts(css("li.extra")) == ["Margot is sitting."] and tab.is_visible("7 left")
}

// All that the page shows of the window, and of how it's judged.
fn appearance(tab: BrowserTab) -> (List<List<F64>>, List<Text>) {
  limbs = List
    .filled_by(placed_count(tab), number => number)
    .flat_map(
      number => Part.all.map(part => drawn_at(tab, "#placed .outfit-{number} .{part.name}"))
    )
  (limbs, tab.texts(css(".memo, #seconds, #caption, #verdict, .group > span")))
}

type Doing = waiting | holding | throwing | taking_back | opening
type Absence = other_day | reload | reload_on_other_day

test "however a window is left, and whatever was going on, it comes back the same" {
  set_time_limit(120s)
  (doing, absence) = (each(Doing.all), each(Absence.all))
  tab = open_game()
  tab.click(css("#friends"))
  toss(tab, head, 520.0, 310.0)
  toss(tab, head, 400.0, 310.0)
  match doing {
    :waiting => wait(1500ms)
    :holding => tab.press("1")
    :throwing => {
      tab.press("1")
      tab.press("space")
      wait(1500ms)
    }
    :taking_back => tab.click("Take back")
    :opening => tab.click("Open the shop")
  }

  before = appearance(tab)
  if absence != :reload { tab.click(css("#spa")) }
  if absence != :other_day { tab.reload() }
  wait(3s)
  tab.click(css("#friends"))
  wait(3s)
  expect appearance(tab) == before
  expect tab.count(css("#target, .timer")) == 0
}
