// Playing a friend's request.
import json
import test_tabs { BrowserTab, css, open_blank_tab, wait }
import ./old_saves { kneelers_link, nameless_guest_window, old_link }
import ./playing {
  follow, furniture, hand, head, made_link, open_game, open_link, open_tea_for_two, placed_count,
  placed_limbs, seconds, shown_day, toss, usual_furniture,
}
import ./rules/arrangement { Arrangement }
import ./rules/challenge { Challenge, butler }
import ./rules/displays { Role }
import ./rules/link { spoiled, tea_link }
import ./rules/round { Round }
import ./rules/scene { Scene }
import ./rules/solutions { solution }
import ./rules/throwing

with test_tabs

const full_caption = "Margot, the duchess, sits beautifully on the chair. "
  + "Hugo, the butler, waves bravely at the passers-by."

const odd_title = "<b>Thé & 茶</b> 100%"
const question = "Replace your guest's request?"
const refusal = "This link can't be used"

fn title(tab: BrowserTab) -> Text { tab.texts(css(".memo h2"))[0] }
fn best(tab: BrowserTab, id: Str) -> Text { tab.texts(css("#{id} .rating"))[0] }

fn is_fresh(tab: BrowserTab) -> Bool {
  placed_count(tab) == 0 and tab.is_visible("8 left") and seconds(tab) == 60
}

fn all_saved(tab: BrowserTab) -> List<(Text, Text?)> {
  tab.stored_keys(:local).map(key => (key, tab.stored(:local, key)))
}

test "a link that one player makes is played by another, for stars of its own" {
  set_time_limit(240s)
  maker = open_tea_for_two()
  expect maker.count(css("#guest")) == 0
  maker.click("Make it a request")
  maker.type("Title", "Tea for Two")
  maker.type("Margot is the", "duchess")
  maker.type("Hugo is the", "butler")
  maker.click("sitting on the chair")
  maker.click("Make the link")
  text = made_link(maker)
  maker.click("Close")
  maker.click("Dress it again")
  maker.click("Empty the window")

  tab = open_link(text, browser: "friend")
  expect shown_day(tab) == "guest" and title(tab) == "Tea for Two" and is_fresh(tab)
  expect furniture(tab) == "chair 620, table 770"
  expect tab.texts(css(".role h3")) == ["The duchess, sitting on the chair", "The butler, waving"]
  expect tab.count(css(".role .tip")) == 2 and not tab.is_visible("Usual furniture")
  toss(tab, head, 610.0, 440.0)
  toss(tab, hand, 380.0, 440.0)
  expect tab.texts(css("#caption")) == [full_caption]
  expect best(tab, "verdict") == "★★★" and best(tab, "guest") == "★★★" and best(tab, "tea") == "☆☆☆"
  tab.click(css("#after_hours"))
  expect furniture(tab) == usual_furniture and placed_count(tab) == 0
}

test "once the shop is open, the maker's window can be seen, which earns nothing" {
  set_time_limit(240s)
  maker = open_tea_for_two()
  maker.click("Make it a request")
  maker.type("Margot is the", "duchess")
  maker.type("Hugo is the", "butler")
  maker.click("sitting on the chair")
  maker.click("Make the link")
  tab = open_link(made_link(maker), browser: "friend")
  toss(tab, head, 610.0, 440.0)
  expect not tab.is_visible("See how it was done")
  tab.click("Open the shop")
  mine: List<Text> = [
    "Margot, the duchess, sits beautifully on the chair. We regret that the butler could not attend.",
  ]
  expect tab.texts(css("#caption")) == mine and best(tab, "verdict") == "★☆☆"

  before = (all_saved(tab), placed_limbs(tab), tab.screen())
  tab.click("See how it was done")
  expect placed_count(tab) == 2 and placed_limbs(tab) == placed_limbs(maker)
  expect tab.texts(css("#caption")) == [full_caption] and tab.is_visible("Played by Hugo")
  wait(2s)
  tab.click("Back to my window")
  expect (all_saved(tab), placed_limbs(tab), tab.screen()) == before and best(tab, "guest") == "★☆☆"
  tab.click("Handbook")
  expect tab.texts(css(".struck h4")) == ["sitting ✓"]
  tab.click("Close")

  tab.click("See how it was done")
  tab.click(css("#tea"))
  expect placed_count(tab) == 0
  tab.click(css("#guest"))
  expect tab.texts(css("#caption")) == mine
}

test "the maker's figures keep their own roles, even if they could swap" {
  set_time_limit(120s)
  var sunday = Round.fresh(Scene.sunday(Arrangement.usual(:tea)))
  throwing.toss(edit sunday, :near_hand, :left, 330, 440)
  throwing.toss(edit sunday, :near_hand, :left, 500, 440)
  roles = [Role { ..butler, title: "aunt" }, Role { ..butler, title: "uncle" }]
  tab = open_link(link.write(Challenge.of(sunday, "Farewell", roles) else panic("it was refused")))
  toss(tab, head, 360.0, 440.0)
  tab.click("Open the shop")
  tab.click("See how it was done")
  expect tab.texts(css("#caption")) == [
    "Margot, the aunt, waves bravely at the passers-by. "
      + "Hugo, the uncle, waves bravely at the passers-by.",
  ]
}

test "the same link resumes, and a different one asks before it replaces a figure" {
  set_time_limit(180s)
  tab = open_link(tea_link())
  toss(tab, head, 610.0, 440.0)
  noted = seconds(tab)
  tab.click(css("#tea"))
  tab.reload()
  expect shown_day(tab) == "tea"
  follow(tab, tea_link())
  expect shown_day(tab) == "guest" and tab.is_visible("Played by Margot") and seconds(tab) == noted

  follow(tab, tea_link(odd_title))
  expect tab.is_visible(question)
  tab.click("Keep it")
  tab.reload()
  expect title(tab) == "Tea for Two" and placed_count(tab) == 1 and not tab.is_visible(question)
  follow(tab, tea_link(odd_title))
  tab.click("Replace it")
  expect title(tab) == odd_title and is_fresh(tab)

  // There's nothing to lose now, and the first request's window doesn't come back with it.
  follow(tab, tea_link())
  expect title(tab) == "Tea for Two" and is_fresh(tab)
}

test "a different link asks before it replaces a guest that has a star, and the star goes too" {
  set_time_limit(180s)
  tab = open_link(tea_link())
  toss(tab, head, 610.0, 440.0)
  tab.click("Open the shop")
  tab.click("Dress it again")
  tab.click("Empty the window")
  tab.reload()
  expect title(tab) == "Tea for Two" and is_fresh(tab) and best(tab, "guest") == "★☆☆"

  // The clock waits for the answer.
  tab.press("1")
  wait(1500ms)
  noted = seconds(tab)
  follow(tab, tea_link(odd_title))
  wait(3s)
  expect seconds(tab) == noted
  tab.click("Keep it")
  wait(2s)
  expect seconds(tab) < noted
  follow(tab, tea_link(odd_title))
  tab.click("Replace it")
  expect is_fresh(tab) and best(tab, "guest") == "☆☆☆"
  tab.reload()
  expect title(tab) == odd_title and best(tab, "guest") == "☆☆☆"
}

test "a link that's cut short or breaks a rule can't be used, and changes nothing" {
  set_time_limit(180s)
  tab = open_link(tea_link())
  toss(tab, head, 610.0, 440.0)
  toss(tab, hand, 380.0, 440.0)
  before = all_saved(tab)
  for broken in spoiled(tea_link()) + ["req", "request=%ff%"] {
    follow(tab, broken)
    expect tab.is_visible(refusal)
    tab.click("Back to the shop")
    expect tab.texts(css("#caption")) == [full_caption] and best(tab, "guest") == "★★★"
    expect all_saved(tab) == before
  }

  tab.reload()
  expect not tab.is_visible(refusal) and placed_count(tab) == 2
}

test "there's no Guest button until a link has been used" {
  tab = open_link("request=")
  tab.click("Back to the shop")
  expect tab.count(css("nav button")) == 7 and shown_day(tab) == "tea"
  follow(tab, tea_link())
  expect tab.count(css("nav button")) == 8 and tab.address() == "/"
}

test "opening, playing and replacing a link leaves the week as it was" {
  set_time_limit(240s)
  tab = open_game()
  toss(tab, head, 610.0, 440.0)
  tab.click("Open the shop")
  tab.click(css("#after_hours"))
  tab.click("Add the plinth")
  toss(tab, head, 360.0, 440.0)
  tab.click(css("#spa"))
  week = all_saved(tab).filter(((key, _)) => key.starts_with("window/"))
  expect week.size == 2

  follow(tab, tea_link())
  toss(tab, head, 610.0, 440.0)
  toss(tab, hand, 380.0, 440.0)
  follow(tab, tea_link(odd_title))
  tab.click("Replace it")
  expect all_saved(tab).filter(((key, _)) => key.starts_with("window/") and key != "window/guest")
    == week
  expect tab.texts(css("nav .rating")).join("") == "★" + "☆".repeat(20)
}

test "a page that opens on a link collects no pose from the day that it would have shown" {
  tab = open_game()
  toss(tab, head, 610.0, 440.0)
  tab.store(:local, "progress", none)
  tab.close()
  guest_tab = open_link(tea_link())
  expect shown_day(guest_tab) == "guest" and guest_tab.stored(:local, "progress") is none
  guest_tab.click(css("#tea"))
  expect guest_tab.stored(:local, "progress")?.contains("sitting") == true
}

test "a damaged guest window is dropped alone, and a damaged request takes its button away" {
  set_time_limit(120s)
  tab = open_link(tea_link())
  toss(tab, head, 610.0, 440.0)
  tab.click("Open the shop")
  saved = tab.stored(:local, "window/guest") else panic("Guest wasn't saved")
  for damaged in [saved.first_bytes(100), saved.replace("request=", "another=")] {
    tab.store(:local, "window/guest", damaged)
    tab.reload()
    expect title(tab) == "Tea for Two" and is_fresh(tab) and best(tab, "guest") == "★☆☆"
  }

  tab.store(:local, "guest", tab.stored(:local, "guest")?.replace("request=", "request=A"))
  expect shown_day(tab) == "tea"
  tab.store(:local, "day", "guest")
  expect open_game().count(css("nav button")) == 7
}

test "a tab that's playing the guest gives way when another replaces it" {
  set_time_limit(120s)
  first = open_link(tea_link())
  toss(first, head, 610.0, 440.0)
  first.press("1")
  second = open_link(tea_link(odd_title))
  second.click("Replace it")
  wait(3s)
  expect title(first) == odd_title and is_fresh(first) and is_fresh(second)
  toss(first, head, 610.0, 440.0)
  first.click("Open the shop")
  expect placed_count(second) == 1 and best(second, "guest") == "★☆☆"
}

test "if the browser won't save, the guest is kept until a reload" {
  set_time_limit(120s)
  tab = open_game()
  tab.set_storage_full(true)
  follow(tab, tea_link())
  toss(tab, head, 610.0, 440.0)
  tab.click("Open the shop")
  tab.click(css("#tea"))
  tab.click(css("#guest"))
  expect placed_count(tab) == 1 and best(tab, "guest") == "★☆☆"
}

test "a guest's longest titles and the eight days' buttons fit a phone" {
  set_time_limit(120s)
  tab = open_link(link.forged(tea_link("W".repeat(40)), it => it.roles[0].title = "W".repeat(24)))
  toss(tab, head, 610.0, 440.0)
  tab.resize(320, 700)
  expect not tab.overflows_horizontally(css("html"))
    and not tab.overflows_horizontally(css("#guest"))
  tab.click("Open the shop")
  expect not tab.overflows_horizontally(css("html"))
}

test "a link that's opened over a question or the form closes it, and empties nothing" {
  set_time_limit(180s)
  tab = open_tea_for_two()
  before = tab.stored(:local, "window/after_hours")
  tab.click(each("Dress it again", "Make it a request"))
  expect tab.count(css("dialog")) == 1
  follow(tab, tea_link())
  expect tab.count(css("dialog")) == 0 and shown_day(tab) == "guest"
  tab.click(css("#after_hours"))
  expect placed_count(tab) == 2 and tab.count(css("dialog")) == 0
  expect tab.stored(:local, "window/after_hours")?.cut_text(`"tab"`).0
    == before?.cut_text(`"tab"`).0
}

fn play_the_circus(edit game: Round) {
  for (grip, facing, x, y) in solution(:circus) { throwing.toss(edit game, grip, facing, x, y) }
}

test "the largest request goes from the form to a friend, and its maker's throws win it" {
  set_time_limit(240s)
  var sunday = Round.fresh(Scene.sunday(Arrangement.usual(:circus)))
  play_the_circus(edit sunday)
  maker = open_blank_tab()
  maker.store(:local, "day", "after_hours")
  maker.store(
    :local,
    "window/after_hours",
    json.fill(
      `{"window":?,"tab":"","furniture":[{"kind":"chair","x":440},{"kind":"moon","x":600},{"kind":"ladder","x":800}]}`,
      sunday.kept(),
    ),
  )
  maker.visit("/")
  maker.resize(340, 700)
  maker.click("Make it a request")
  maker.type("Title", "W".repeat(40))
  for number in 0..5 {
    maker.type(css("#role-{number}"), "W".repeat(23) + "{number}")
  }

  maker.click("lounging on the moon")
  maker.click("Make the link")
  address = maker.value("Your link")
  expect address.size < 2000 and not maker.overflows_horizontally(css("dialog"))

  text = made_link(maker)
  tab = open_link(text, browser: "friend")
  expect tab.is_visible("0 of 5 roles filled.")
  toss(tab, head, 670.0, 440.0)
  tab.click("Open the shop")
  tab.click("See how it was done")
  expect placed_limbs(tab) == placed_limbs(maker) and placed_count(tab) == 5

  var replayed = Round.fresh(:guest(link.read(text) else panic("it was refused")))
  play_the_circus(edit replayed)
  expect replayed.phase is :open and replayed.window == sunday.window
}

test "a link that was sent without names opens as it did" {
  set_time_limit(120s)
  tab = open_link(old_link)
  expect title(tab) == "A Sunday Scene"
  toss(tab, head, 360.0, 440.0)
  tab.click("Open the shop")
  tab.click("See how it was done")
  expect tab.texts(css("#caption")) == [
    "Margot, the countess, sits beautifully on the chair. "
      + "Hugo, the chauffeur, waves bravely at the passers-by.",
  ]
}

test "a guest that was saved without names keeps its window, and can still earn stars" {
  set_time_limit(120s)
  request = link.read(old_link) else panic("it was refused")
  tab = open_blank_tab()
  tab.store(:local, "day", "guest")
  tab.store(:local, "guest", json.fill(`{"link":?,"best_stars":0}`, old_link))
  tab.store(:local, "window/guest", nameless_guest_window(request.answer[0].figure))
  tab.visit("/")
  expect tab.is_visible("Played by Margot") and seconds(tab) == 30
  follow(tab, old_link)
  tab.click("Open the shop")
  tab.reload()
  expect placed_count(tab) == 1 and best(tab, "guest") == "★☆☆"
}

test "a link whose figure no longer plays its role can't be used, and changes nothing" {
  set_time_limit(120s)
  tab = open_link(old_link)
  before = all_saved(tab)
  follow(tab, kneelers_link)
  expect tab.is_visible(refusal)
  tab.click("Back to the shop")
  expect title(tab) == "A Sunday Scene" and all_saved(tab) == before
}

test "a saved guest whose maker's figure no longer plays its role is dropped" {
  tab = open_blank_tab()
  tab.store(:local, "day", "guest")
  tab.store(:local, "guest", json.fill(`{"link":?,"best_stars":3}`, kneelers_link))
  tab.visit("/")
  expect shown_day(tab) == "tea" and tab.count(css("#guest")) == 0
}

test "a yes to emptying the guest's window doesn't empty Monday's, if the guest has gone meanwhile" {
  set_time_limit(120s)
  tab = open_game()
  toss(tab, head, 610.0, 440.0)
  follow(tab, tea_link())
  toss(tab, head, 610.0, 440.0)
  tab.click("Dress it again")
  tab.store(:local, "guest", json.fill(`{"link":?,"best_stars":0}`, kneelers_link))
  tab.click("Empty the window")
  expect shown_day(tab) == "tea" and placed_count(tab) == 1
}
