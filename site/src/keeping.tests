// Each day keeps its own window.
import test_tabs { BrowserTab, becomes_true, css, open_blank_tab, wait }
import ./old_saves { kneeling_monday, nameless_sunday, old_progress, old_sunday }
import ./playing {
  drawn_at, furniture, hand, head, let_go, open_game, outfits, pick_up, placed_count, placed_limbs,
  seconds, shown_day, toss, usual_furniture,
}
import ./rules/body { Part }

with test_tabs

const tea_caption = "Margot, the hostess, sits beautifully on the chair. "
  + "Hugo, the late guest, waves bravely at the passers-by."

test "pressing the lit day does nothing" {
  tab = open_game()
  toss(tab, head, 610.0, 440.0)
  before = seconds(tab)
  tab.click(css("#tea"))
  expect tab.is_visible("Played by Margot") and tab.is_visible("7 left")
  wait(3s)
  expect seconds(tab) == before - 3
}

test "a window waits with its clock stopped, and can be finished later" {
  set_time_limit(120s)
  tab = open_game()
  toss(tab, head, 610.0, 440.0)
  (noted, drawn) = (seconds(tab), placed_limbs(tab))
  tab.click(css("#friends"))
  wait(10s)
  tab.click(css("#tea"))
  tab.reload()
  wait(5s)
  expect shown_day(tab) == "tea" and placed_count(tab) == 1
  expect placed_limbs(tab) == drawn and seconds(tab) == noted

  toss(tab, hand, 380.0, 440.0)
  expect seconds(tab) < noted
  expect tab.texts(css("#caption")) == [tea_caption]
  expect tab.texts(css("#verdict .rating")) == ["★★★"]
}

test "a finished window stays finished, until it's dressed again" {
  set_time_limit(120s)
  tab = open_game()
  toss(tab, head, 610.0, 440.0)
  toss(tab, hand, 380.0, 440.0)
  tab.click("On to Tuesday")
  tab.reload()
  expect shown_day(tab) == "friends"
  tab.click(css("#tea"))
  expect tab.texts(css("#caption")) == [tea_caption]
  expect tab.texts(css("#verdict .rating")) == ["★★★"]

  tab.click("Dress it again")
  tab.click("Empty the window")
  expect tab.is_visible("8 left") and seconds(tab) == 60
  expect tab.texts(css("#tea .rating")) == ["★★★"]
  tab.reload()
  expect tab.is_visible("8 left") and seconds(tab) == 60
}

test "a mannequin that's in the air when its day is left goes back into stock" {
  set_time_limit(120s)
  tab = open_game()
  tab.click(css("#after_hours"))
  toss(tab, head, 360.0, 440.0)
  pick_up(tab, head)
  wait(2s)
  let_go(tab, 600.0, 300.0)
  wait(300ms)
  tab.click(css("#circus"))
  wait(8s)
  expect placed_count(tab) == 0 and tab.is_visible("8 left")
  tab.click(css("#after_hours"))
  wait(8s)
  expect tab.texts(css("li.extra")) == ["Margot is sitting."] and tab.is_visible("7 left")
}

// All that the page shows of the window, and of how it's judged.
fn appearance(tab: BrowserTab) -> (List<List<List<F64>>>, List<Text>) {
  (placed_limbs(tab), tab.texts(css(".memo, #seconds, #caption, #verdict, .group > span")))
}

type Doing = waiting | holding | throwing | taking_back | opening
type Absence = other_day | reload | reload_on_other_day

test "however a window is left, and whatever was going on, it comes back the same" {
  set_time_limit(120s)
  (doing, absence) = (each(Doing.all), each(Absence.all))
  tab = open_game()
  tab.click(css("#friends"))
  toss(tab, head, 520.0, 310.0)
  toss(tab, head, 400.0, 310.0)
  match doing {
    :waiting => wait(1500ms)
    :holding => tab.press("1")
    :throwing => {
      tab.press("1")
      tab.press("space")
      wait(1500ms)
    }
    :taking_back => tab.click("Take back")
    :opening => tab.click("Open the shop")
  }

  before = appearance(tab)
  if absence != :reload { tab.click(css("#spa")) }
  if absence != :other_day { tab.reload() }
  wait(3s)
  tab.click(css("#friends"))
  wait(3s)
  expect appearance(tab) == before
  expect tab.count(css("#target, .timer")) == 0
}

test "if the minute runs out on a throw and the day is left, its shop opens without that throw" {
  set_time_limit(180s)
  tab = open_game()
  toss(tab, head, 610.0, 440.0)
  pick_up(tab, hand)
  expect becomes_true(1m, () => seconds(tab) == 1)
  let_go(tab, 380.0, 440.0)
  wait(1500ms)
  expect seconds(tab) == 0 and tab.is_visible("There goes Hugo…")

  if each(true, false) { tab.reload() } else { tab.click(css("#spa")) }
  expect tab.texts(css("#tea .rating")) == ["★☆☆"]
  tab.click(css("#tea"))
  expect placed_count(tab) == 1 and seconds(tab) == 0
  expect tab.has_text(css("#caption"), "We regret that the late guest could not attend.")
}

test "no reload winds the clock back" {
  set_time_limit(120s)
  tab = open_game()
  for tenths in [3, 9, 14, 25] {
    tab.press("1")
    wait(100ms * tenths)
    noted = seconds(tab)
    tab.reload()
    expect seconds(tab) == noted
  }

  expect seconds(tab) < 58
}

fn with_knee_at_170(saved: Str) -> Text {
  (before, some(rest)) = saved.cut_text(`"bends":[`) else panic("no bends were saved")
  var bends = rest.split(',').list().map(it => "{it}")
  bends[Int(Part.near_shin)] = "170"
  before + `"bends":[` + bends.join(",")
}

test "a saved window that's unreadable or breaks a rule is dropped, and nothing else is" {
  set_time_limit(120s)
  tab = open_game()
  toss(tab, head, 610.0, 440.0)
  toss(tab, hand, 380.0, 440.0)
  tab.click(css("#after_hours"))
  toss(tab, head, 360.0, 440.0)

  saved = tab.stored(:local, "window/tea") else panic("Monday wasn't saved")
  for damaged in [
    with_knee_at_170(saved),
    saved.first_bytes(100),
    "null",
    saved.replace(`"is_open":true`, `"is_open":false`),
  ] {
    tab.store(:local, "window/tea", damaged)
    tab.reload()
    tab.click(css("#tea"))
    expect placed_count(tab) == 0 and seconds(tab) == 60 and tab.is_visible("8 left")
    expect tab.texts(css("#tea .rating")) == ["★★★"]
    tab.click("Handbook")
    expect tab.texts(css(".struck h4")).has("sitting ✓")
    tab.click("Close")
    tab.click(css("#after_hours"))
    expect tab.texts(css("li.extra")) == ["Margot is sitting."]
  }
}

test "stars and poses that were saved before windows were are still there" {
  tab = open_blank_tab()
  tab.store(:local, "progress", old_progress)
  tab.store(:local, "day", each(none, some("someday")))
  tab.visit("/")
  expect shown_day(tab) == "tea" and tab.texts(css("#tea .rating")) == ["★★☆"]
  tab.click("Handbook")
  expect tab.texts(css(".struck h4")) == ["bowing ✓"]
}

test "if the browser won't save, the days are kept until a reload" {
  tab = open_game()
  tab.set_storage_full(true)
  toss(tab, head, 610.0, 440.0)
  before = appearance(tab)
  tab.click(css("#friends"))
  tab.click(css("#tea"))
  expect appearance(tab) == before and tab.stored(:local, "window/tea") is none
}

test "dressing an unfinished window again asks first, while the clock waits, and empties only it" {
  set_time_limit(120s)
  tab = open_game()
  tab.click(css("#after_hours"))
  toss(tab, head, 360.0, 440.0)
  tab.click(css("#tea"))
  toss(tab, head, 610.0, 440.0)
  before = appearance(tab)
  tab.click("Dress it again")
  expect tab.is_visible("Dress Monday's window again?")
  wait(5s)
  if each(true, false) { tab.click("Keep it") } else { tab.press("escape") }
  expect appearance(tab) == before
  noted = seconds(tab)
  wait(2500ms)
  expect seconds(tab) < noted

  tab.click("Dress it again")
  tab.click("Empty the window")
  wait(2s)
  expect placed_count(tab) == 0 and seconds(tab) == 60
  tab.reload()
  expect placed_count(tab) == 0 and seconds(tab) == 60
  tab.click(css("#after_hours"))
  expect tab.texts(css("li.extra")) == ["Margot is sitting."]
}

test "of two tabs, the one that changed a day last is kept, whatever the other does then" {
  set_time_limit(120s)
  (first, second) = (open_game(), open_game())
  toss(first, head, 610.0, 440.0)

  // The first tab's clock is still running when the second takes over.
  toss(second, head, 420.0, 460.0)
  second.click(css("#after_hours"))
  wait(3s)
  expect placed_count(first) == 2
  before = appearance(first)
  first.click(css("#spa"))
  second.click(css("#tea"))
  expect appearance(second) == before

  second.click("Take back")
  first.click(css("#tea"))
  expect placed_count(first) == 1
  second.reload()
  expect appearance(second) == appearance(first)
}

test "two tabs can dress different days at once" {
  set_time_limit(120s)
  (first, second) = (open_game(), open_game())
  second.click(css("#after_hours"))
  pick_up(first, head)
  pick_up(second, head)
  wait(2s)
  let_go(first, 610.0, 440.0)
  let_go(second, 360.0, 440.0)
  wait(6s)
  expect shown_day(first) == "tea"

  third = open_game()
  expect third.texts(css("li.extra")) == ["Margot is sitting."]
  first.reload()
  expect shown_day(first) == "tea" and first.is_visible("Played by Margot")
}

test "a tab that missed a change doesn't undo it, by its clock or by leaving" {
  set_time_limit(120s)
  tab = open_game()
  toss(tab, head, 610.0, 440.0)
  seated = tab.stored(:local, "window/tea")
  tab.click("Take back")
  tab.store(:local, "window/tea", seated, is_heard: false)
  if each(true, false) { wait(3s) } else { tab.click(css("#spa")) }
  expect tab.stored(:local, "window/tea") == seated
}

test "an empty window can be dressed again once it's begun, and doesn't ask" {
  tab = open_game()
  expect not tab.is_visible("Dress it again")
  tab.press("1")
  wait(3s)
  tab.reload()
  expect seconds(tab) < 60
  tab.click("Dress it again")
  expect seconds(tab) == 60 and not tab.is_visible("Dress it again")
}

fn open_sunday_from(saved: Str) -> BrowserTab {
  tab = open_blank_tab()
  tab.store(:local, "window/after_hours", saved)
  tab.visit("/")
  tab.click(css("#after_hours"))
  tab
}

// The old Sunday, with Margot's chair and one more piece.
fn furnished_with(piece: Str) -> Text {
  old_sunday.replace(`"tab"`, `"furniture":[{"kind":"chair","x":370},` + piece + `],"tab"`)
}

test "a Sunday that was saved before furniture could be arranged has the usual furniture" {
  tab = open_sunday_from(old_sunday)
  expect furniture(tab) == usual_furniture and tab.texts(css("li.extra")) == ["Margot is sitting."]
}

test "Sunday's arrangement is kept with its window, and survives dressing it again" {
  tab = open_sunday_from(furnished_with(`{"kind":"plinth","x":844}`))
  expect furniture(tab) == "chair 370, plinth 844" and placed_count(tab) == 1
  tab.click("Dress it again")
  tab.click("Empty the window")
  tab.reload()
  expect furniture(tab) == "chair 370, plinth 844" and placed_count(tab) == 0
}

test "a saved arrangement that breaks a rule leaves Sunday empty, with the usual furniture" {
  tab = open_sunday_from(
    furnished_with(
      each(
        `{"kind":"plinth","x":845}`,
        `{"kind":"plinth","x":455}`,
        `{"kind":"plinth","x":700.5}`,
        `{"kind":"chair","x":700}`,
        `{"kind":"piano","x":700}`,
      )
    )
  )
  expect furniture(tab) == usual_furniture and placed_count(tab) == 0
}

test "a Sunday that was saved without names has them in the shop's order" {
  tab = open_sunday_from(nameless_sunday)
  expect tab.texts(css("li.extra"))
    == ["Margot is sitting.", "Hugo is lounging.", "Odette is upside down."]
  expect outfits(tab, "#placed") == [0, 1, 2] and outfits(tab, "#current") == [3]
}

test "a saved window is judged by today's poses, and keeps its figures, best stars and handbook" {
  tab = open_blank_tab()
  tab.store(:local, "window/tea", kneeling_monday)
  tab.store(:local, "progress", `{"best_stars":{"tea":3},"struck":["sitting","waving"]}`)
  tab.visit("/")
  expect drawn_at(tab, "#placed .outfit-0 .hips")[..2] == [629.6, 404.2]
  expect drawn_at(tab, "#placed .outfit-1 .hips")[..2] == [422.8, 489.2]
  expect tab.texts(css("#caption")) == [
    "Margot is modern art. Hugo, the late guest, waves bravely at the passers-by. "
      + "We regret that the hostess could not attend.",
  ]
  expect tab.texts(css("#verdict .rating")) == ["★☆☆"] and tab.texts(css("#tea .rating")) == ["★★★"]
  tab.click("Handbook")
  expect tab.texts(css(".struck h4")).has("sitting ✓")
}
