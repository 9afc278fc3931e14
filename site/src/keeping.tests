// Each day keeps its own window.
import test_tabs { BrowserTab, becomes_true, css, open_blank_tab, wait }
import ./playing {
  drawn_at, furniture, hand, head, let_go, open_game, outfits, pick_up, placed_count, placed_limbs,
  seconds, shown_day, toss, usual_furniture,
}
import ./rules/body { Part }

with test_tabs

const tea_caption = "Margot, the hostess, sits beautifully on the chair. "
  + "Hugo, the late guest, waves bravely at the passers-by."

test "pressing the lit day does nothing" {
  tab = open_game()
  toss(tab, head, 610.0, 440.0)
  before = seconds(tab)
  tab.click(css("#tea"))
  expect tab.is_visible("Played by Margot") and tab.is_visible("7 left")
  wait(3s)
  expect seconds(tab) == before - 3
}

test "a window waits with its clock stopped, and can be finished later" {
  set_time_limit(120s)
  tab = open_game()
  toss(tab, head, 610.0, 440.0)
  (noted, drawn) = (seconds(tab), placed_limbs(tab))
  tab.click(css("#friends"))
  wait(10s)
  tab.click(css("#tea"))
  tab.reload()
  wait(5s)
  expect shown_day(tab) == "tea" and placed_count(tab) == 1
  expect placed_limbs(tab) == drawn and seconds(tab) == noted

  toss(tab, hand, 380.0, 440.0)
  expect seconds(tab) < noted
  expect tab.texts(css("#caption")) == [tea_caption]
  expect tab.texts(css("#verdict .rating")) == ["★★★"]
}

test "a finished window stays finished, until it's dressed again" {
  set_time_limit(120s)
  tab = open_game()
  toss(tab, head, 610.0, 440.0)
  toss(tab, hand, 380.0, 440.0)
  tab.click("On to Tuesday")
  tab.reload()
  expect shown_day(tab) == "friends"
  tab.click(css("#tea"))
  expect tab.texts(css("#caption")) == [tea_caption]
  expect tab.texts(css("#verdict .rating")) == ["★★★"]

  tab.click("Dress it again")
  tab.click("Empty the window")
  expect tab.is_visible("8 left") and seconds(tab) == 60
  expect tab.texts(css("#tea .rating")) == ["★★★"]
  tab.reload()
  expect tab.is_visible("8 left") and seconds(tab) == 60
}

test "a mannequin that's in the air when its day is left goes back into stock" {
  set_time_limit(120s)
  tab = open_game()
  tab.click(css("#after_hours"))
  toss(tab, head, 360.0, 440.0)
  pick_up(tab, head)
  wait(2s)
  let_go(tab, 600.0, 300.0)
  wait(300ms)
  tab.click(css("#circus"))
  wait(8s)
  expect placed_count(tab) == 0 and tab.is_visible("8 left")
  tab.click(css("#after_hours"))
  wait(8s)
  expect tab.texts(css("li.extra")) == ["Margot is sitting."] and tab.is_visible("7 left")
}

// All that the page shows of the window, and of how it's judged.
fn appearance(tab: BrowserTab) -> (List<List<List<F64>>>, List<Text>) {
  (placed_limbs(tab), tab.texts(css(".memo, #seconds, #caption, #verdict, .group > span")))
}

type Doing = waiting | holding | throwing | taking_back | opening
type Absence = other_day | reload | reload_on_other_day

test "however a window is left, and whatever was going on, it comes back the same" {
  set_time_limit(120s)
  (doing, absence) = (each(Doing.all), each(Absence.all))
  tab = open_game()
  tab.click(css("#friends"))
  toss(tab, head, 520.0, 310.0)
  toss(tab, head, 400.0, 310.0)
  match doing {
    :waiting => wait(1500ms)
    :holding => tab.press("1")
    :throwing => {
      tab.press("1")
      tab.press("space")
      wait(1500ms)
    }
    :taking_back => tab.click("Take back")
    :opening => tab.click("Open the shop")
  }

  before = appearance(tab)
  if absence != :reload { tab.click(css("#spa")) }
  if absence != :other_day { tab.reload() }
  wait(3s)
  tab.click(css("#friends"))
  wait(3s)
  expect appearance(tab) == before
  expect tab.count(css("#target, .timer")) == 0
}

test "if the minute runs out on a throw and the day is left, its shop opens without that throw" {
  set_time_limit(180s)
  tab = open_game()
  toss(tab, head, 610.0, 440.0)
  pick_up(tab, hand)
  expect becomes_true(1m, () => seconds(tab) == 1)
  let_go(tab, 380.0, 440.0)
  wait(1500ms)
  expect seconds(tab) == 0 and tab.is_visible("There goes Hugo…")

  if each(true, false) { tab.reload() } else { tab.click(css("#spa")) }
  expect tab.texts(css("#tea .rating")) == ["★☆☆"]
  tab.click(css("#tea"))
  expect placed_count(tab) == 1 and seconds(tab) == 0
  expect tab.has_text(css("#caption"), "We regret that the late guest could not attend.")
}

test "no reload winds the clock back" {
  set_time_limit(120s)
  tab = open_game()
  for tenths in [3, 9, 14, 25] {
    tab.press("1")
    wait(100ms * tenths)
    noted = seconds(tab)
    tab.reload()
    expect seconds(tab) == noted
  }

  expect seconds(tab) < 58
}

fn with_knee_at_170(saved: Str) -> Text {
  (before, some(rest)) = saved.cut_text(`"bends":[`) else panic("no bends were saved")
  var bends = rest.split(',').list().map(it => "{it}")
  bends[Int(Part.near_shin)] = "170"
  before + `"bends":[` + bends.join(",")
}

test "a saved window that's unreadable or breaks a rule is dropped, and nothing else is" {
  set_time_limit(120s)
  tab = open_game()
  toss(tab, head, 610.0, 440.0)
  toss(tab, hand, 380.0, 440.0)
  tab.click(css("#after_hours"))
  toss(tab, head, 360.0, 440.0)

  saved = tab.stored(:local, "window/tea") else panic("Monday wasn't saved")
  for damaged in [
    with_knee_at_170(saved),
    saved.first_bytes(100),
    "null",
    saved.replace(`"is_open":true`, `"is_open":false`),
  ] {
    tab.store(:local, "window/tea", damaged)
    tab.reload()
    tab.click(css("#tea"))
    expect placed_count(tab) == 0 and seconds(tab) == 60 and tab.is_visible("8 left")
    expect tab.texts(css("#tea .rating")) == ["★★★"]
    tab.click("Handbook")
    expect tab.texts(css(".struck h4")).has("sitting ✓")
    tab.click("Close")
    tab.click(css("#after_hours"))
    expect tab.texts(css("li.extra")) == ["Margot is sitting."]
  }
}

test "stars and poses that were saved before windows were are still there" {
  tab = open_blank_tab()
  tab.store(:local, "progress", `{"best_stars":{"tea":2},"struck":["bowing"]}`)
  tab.store(:local, "day", each(none, some("someday")))
  tab.visit("/")
  expect shown_day(tab) == "tea" and tab.texts(css("#tea .rating")) == ["★★☆"]
  tab.click("Handbook")
  expect tab.texts(css(".struck h4")) == ["bowing ✓"]
}

test "if the browser won't save, the days are kept until a reload" {
  tab = open_game()
  tab.set_storage_full(true)
  toss(tab, head, 610.0, 440.0)
  before = appearance(tab)
  tab.click(css("#friends"))
  tab.click(css("#tea"))
  expect appearance(tab) == before and tab.stored(:local, "window/tea") is none
}

test "dressing an unfinished window again asks first, while the clock waits, and empties only it" {
  set_time_limit(120s)
  tab = open_game()
  tab.click(css("#after_hours"))
  toss(tab, head, 360.0, 440.0)
  tab.click(css("#tea"))
  toss(tab, head, 610.0, 440.0)
  before = appearance(tab)
  tab.click("Dress it again")
  expect tab.is_visible("Dress Monday's window again?")
  wait(5s)
  if each(true, false) { tab.click("Keep it") } else { tab.press("escape") }
  expect appearance(tab) == before
  noted = seconds(tab)
  wait(2500ms)
  expect seconds(tab) < noted

  tab.click("Dress it again")
  tab.click("Empty the window")
  wait(2s)
  expect placed_count(tab) == 0 and seconds(tab) == 60
  tab.reload()
  expect placed_count(tab) == 0 and seconds(tab) == 60
  tab.click(css("#after_hours"))
  expect tab.texts(css("li.extra")) == ["Margot is sitting."]
}

test "of two tabs, the one that changed a day last is kept, whatever the other does then" {
  set_time_limit(120s)
  (first, second) = (open_game(), open_game())
  toss(first, head, 610.0, 440.0)

  // The first tab's clock is still running when the second takes over.
  toss(second, head, 420.0, 460.0)
  second.click(css("#after_hours"))
  wait(3s)
  expect placed_count(first) == 2
  before = appearance(first)
  first.click(css("#spa"))
  second.click(css("#tea"))
  expect appearance(second) == before

  second.click("Take back")
  first.click(css("#tea"))
  expect placed_count(first) == 1
  second.reload()
  expect appearance(second) == appearance(first)
}

test "two tabs can dress different days at once" {
  set_time_limit(120s)
  (first, second) = (open_game(), open_game())
  second.click(css("#after_hours"))
  pick_up(first, head)
  pick_up(second, head)
  wait(2s)
  let_go(first, 610.0, 440.0)
  let_go(second, 360.0, 440.0)
  wait(6s)
  expect shown_day(first) == "tea"

  third = open_game()
  expect third.texts(css("li.extra")) == ["Margot is sitting."]
  first.reload()
  expect shown_day(first) == "tea" and first.is_visible("Played by Margot")
}

test "a tab that missed a change doesn't undo it, by its clock or by leaving" {
  set_time_limit(120s)
  tab = open_game()
  toss(tab, head, 610.0, 440.0)
  seated = tab.stored(:local, "window/tea")
  tab.click("Take back")
  tab.store(:local, "window/tea", seated, is_heard: false)
  if each(true, false) { wait(3s) } else { tab.click(css("#spa")) }
  expect tab.stored(:local, "window/tea") == seated
}

test "an empty window can be dressed again once it's begun, and doesn't ask" {
  tab = open_game()
  expect not tab.is_visible("Dress it again")
  tab.press("1")
  wait(3s)
  tab.reload()
  expect seconds(tab) < 60
  tab.click("Dress it again")
  expect seconds(tab) == 60 and not tab.is_visible("Dress it again")
}

// The page saved this before furniture could be arranged, after a throw by the head to 360,440.
const old_sunday = `{"window":{"figures":[{"position":{"x":384.74517369240243,`
  + `"y":443.99252293145923},"tilt":6.8232868576882995,"facing":"left","posture":{"bends":[0,`
  + `-11.12106882708123,0.465585120059113,-12.313111057988719,30.516214413085148,`
  + `43.48894891077099,-18.10327239374207,33.91464906830033,49.168883298201635,80.39180890799385,`
  + `57.84184743546151,17.638998833147525,79.51149258678403,53.03433045346079,`
  + `11.197376214133277]}}],"ticks_left":10800,"has_begun":true,"is_open":false},"tab":"old"}`

fn open_sunday_from(saved: Str) -> BrowserTab {
  tab = open_blank_tab()
  tab.store(:local, "window/after_hours", saved)
  tab.visit("/")
  tab.click(css("#after_hours"))
  tab
}

// The old Sunday, with Margot's chair and one more piece.
fn furnished_with(piece: Str) -> Text {
  old_sunday.replace(`"tab"`, `"furniture":[{"kind":"chair","x":370},` + piece + `],"tab"`)
}

test "a Sunday that was saved before furniture could be arranged has the usual furniture" {
  tab = open_sunday_from(old_sunday)
  expect furniture(tab) == usual_furniture and tab.texts(css("li.extra")) == ["Margot is sitting."]
}

test "Sunday's arrangement is kept with its window, and survives dressing it again" {
  tab = open_sunday_from(furnished_with(`{"kind":"plinth","x":844}`))
  expect furniture(tab) == "chair 370, plinth 844" and placed_count(tab) == 1
  tab.click("Dress it again")
  tab.click("Empty the window")
  tab.reload()
  expect furniture(tab) == "chair 370, plinth 844" and placed_count(tab) == 0
}

test "a saved arrangement that breaks a rule leaves Sunday empty, with the usual furniture" {
  tab = open_sunday_from(
    furnished_with(
      each(
        `{"kind":"plinth","x":845}`,
        `{"kind":"plinth","x":455}`,
        `{"kind":"plinth","x":700.5}`,
        `{"kind":"chair","x":700}`,
        `{"kind":"piano","x":700}`,
      )
    )
  )
  expect furniture(tab) == usual_furniture and placed_count(tab) == 0
}

// The page saved this before figures had names of their own.
const nameless_sunday = ""
  + `{"window":{"figures":[{"position":{"x":384.74517369240243,"y":443.99252293145923},"tilt":6`
  + `.8232868576882995,"facing":"left","posture":{"bends":[0,-11.12106882708123,0.4655851200591`
  + `13,-12.313111057988719,30.516214413085148,43.48894891077099,-18.10327239374207,33.91464906`
  + `830033,49.168883298201635,80.39180890799385,57.84184743546151,17.638998833147525,79.511492`
  + `58678403,53.03433045346079,11.197376214133277]}},{"position":{"x":587.5397100731526,"y":30`
  + `1.55764643400016},"tilt":-57.21099987737421,"facing":"right","posture":{"bends":[0,-22.745`
  + `565866552774,-29.387359642423572,-16.751656958690273,15.648849221935086,-23.07928506042174`
  + `,-16.751227668556215,8.31843579011946,-18.39483632283787,75.06369186983547,61.875740459428`
  + `52,-1.2155633763307212,73.04421084448809,71.45871473795704,-12.81693359620269]}},{"positio`
  + `n":{"x":787.4209964899726,"y":327.0291825111437},"tilt":205.3928957768527,"facing":"left",`
  + `"posture":{"bends":[0,-15.346932110833313,7.2904292921660785,-0.6725997427849048,31.065397`
  + `602882392,0.06364214221451366,-39.499698254827585,44.232653113015864,16.990783103319078,53`
  + `.90831002777041,55.30543484116543,46.22358400560949,49.037475889995115,45.12372570370185,4`
  + `2.71727144900351]}}],"ticks_left":10800,"has_begun":true,"is_open":false},"tab":"old","fur`
  + `niture":[{"kind":"chair","x":370},{"kind":"bath","x":590},{"kind":"moon","x":620},{"kind":`
  + `"ladder","x":810}]}`

test "a Sunday that was saved without names has them in the shop's order" {
  tab = open_sunday_from(nameless_sunday)
  expect tab.texts(css("li.extra"))
    == ["Margot is sitting.", "Hugo is lounging.", "Odette is upside down."]
  expect outfits(tab, "#placed") == [0, 1, 2] and outfits(tab, "#current") == [3]
}

// The page saved this, with three stars, when kneeling on the chair passed for sitting.
const kneeling_monday = ""
  + `{"window":{"figures":[{"position":{"x":629.6149322293159,"y":404.16356904128395},"tilt":51`
  + `.210235511972336,"facing":"right","posture":{"bends":[0,-22.21102500407677,27.540833228000`
  + `75,4.141073395857119,34.47739804475543,-20.910835348817354,-2.0895920048762657,35.55889142`
  + `907586,-7.980753921366772,61.87633079699304,119.89592832312057,-25,41.132334011555955,74.5`
  + `4517553315227,10.161069226794057]}},{"position":{"x":422.7505439051619,"y":489.18688475377`
  + `51},"tilt":79.22609047421298,"facing":"left","posture":{"bends":[0,-14.340341505151311,3.5`
  + `74579912714563,104.69488144457142,11.294492952328797,-25.139423265946558,-17.2814419652395`
  + `73,43.63958490017164,-20.057849296942027,71.31712379829298,45.272758542783436,6.9915675394`
  + `42629,76.10986421314074,58.03527073699376,11.888545970969773]}}],"names":["margot","hugo"]`
  + `,"ticks_left":8450,"has_begun":true,"is_open":true},"tab":"old"}`

test "a saved window is judged by today's poses, and keeps its figures, best stars and handbook" {
  tab = open_blank_tab()
  tab.store(:local, "window/tea", kneeling_monday)
  tab.store(:local, "progress", `{"best_stars":{"tea":3},"struck":["sitting","waving"]}`)
  tab.visit("/")
  expect drawn_at(tab, "#placed .outfit-0 .hips")[..2] == [629.6, 404.2]
  expect drawn_at(tab, "#placed .outfit-1 .hips")[..2] == [422.8, 489.2]
  expect tab.texts(css("#caption")) == [
    "Margot is modern art. Hugo, the late guest, waves bravely at the passers-by. "
      + "We regret that the hostess could not attend.",
  ]
  expect tab.texts(css("#verdict .rating")) == ["★☆☆"] and tab.texts(css("#tea .rating")) == ["★★★"]
  tab.click("Handbook")
  expect tab.texts(css(".struck h4")).has("sitting ✓")
}
