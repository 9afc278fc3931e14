import test_tabs { BrowserTab, css, wait }
import ../playing {
  furniture, head, hips, limbs, line, made_link, open_sunday, open_tea_for_two, placed_count, slide,
  toss, toss_turned,
}
import ../rules/challenge { butler, duchess }
import ../rules/names { Name }

with test_tabs

fn hitch(tab: BrowserTab) -> Text {
  tab.click("Make it a request")
  tab.texts(css("#hitch")).join("")
}

fn refusal(tab: BrowserTab) -> Text {
  tab.click("Make the link")
  expect tab.count(css("#link")) == 0
  tab.texts(css("#fault")).join("")
}

test "a window becomes a link, once nobody is in the way and the titles are right" {
  set_time_limit(180s)
  tab = open_tea_for_two()
  expect tab.is_visible("Hugo is waving and fainting.")
  toss(tab, head, 780.0, 300.0)
  expect hitch(tab) == "Odette is in the way. Every figure has to be in a pose."
  tab.click("Take back")
  saved = tab.stored(:local, "window/after_hours")
  expect hitch(tab) == ""
  expect tab.texts(css("#figure-0 .choices label")) == ["sitting", "sitting on the chair"]
  expect tab.texts(css("#figure-1 .choices label")) == ["waving", "fainting"]
  for number in 0..2 {
    expect limbs(tab, "#figure-{number} .portrait > .mannequin")
      == limbs(tab, "#placed .outfit-{number}")
  }

  tab.type("Margot is the", "Duchess")
  tab.type("Hugo is the", " duchess")
  expect refusal(tab) == "Margot and Hugo can't have the same role."
    and tab.is_focused("Hugo is the")
  tab.type("Hugo is the", "x".repeat(25))
  expect refusal(tab) == "Hugo's role needs 1 to 24 characters."
  tab.type("Hugo is the", "butler\u{3000}")
  tab.type("Title", "")
  expect refusal(tab) == "The title needs 1 to 40 characters."

  tab.type("Title", " Tea for Two ")
  tab.type("Margot is the", "duchess")
  tab.click("sitting on the chair")
  tab.click("Make the link")
  tab.click("Copy")
  address = tab.value("Your link")
  expect tab.copied() == address and address.size < 2000 and address.starts_with("http")
  expect link.read(made_link(tab)) is some(made)
    and made.title == "Tea for Two"
    and made.roles == [duchess, butler]
  tab.click("Close")
  expect tab.stored(:local, "window/after_hours") == saved

  tab.click("Dress it again")
  tab.click("Empty the window")
  expect placed_count(tab) == 0 and furniture(tab) == "chair 620, table 770"
}

test "an open shop and the suggested titles make a link, which any change to the form takes away" {
  set_time_limit(180s)
  tab = open_tea_for_two()
  tab.click("Open the shop")
  tab.click("Make it a request")
  tab.click("Make the link")
  expect link.read(made_link(tab))?.title == "A Sunday Scene"
  tab.click("fainting")
  expect tab.count(css("#link")) == 0
  tab.click("Make the link")
  expect link.read(made_link(tab))?.roles[1].pose == :fainted

  // The game's keys are only letters here.
  tab.type("Title", "1 t z")
  expect tab.count(css("#link")) == 0
  tab.press("enter")
  expect link.read(made_link(tab))?.title == "1 t z"
  tab.resize(340, 700)
  expect not tab.overflows_horizontally(css("dialog"))
  tab.press("escape")
  expect tab.count(css("dialog")) == 0 and placed_count(tab) == 2
}

test "making a request says that it needs a figure, who's landing, or that five is the most" {
  set_time_limit(180s)
  tab = open_sunday()
  expect hitch(tab) == "A request needs a figure. Throw one in first."
  for name in Name.all[..6] {
    tab.press("3")
    for _ in 0..3 { tab.press("right") }
    wait(1s)
    tab.press("space")
    expect hitch(tab) == "{name.label} is still landing."
    wait(8s)
  }

  expect placed_count(tab) == 6
  expect hitch(tab) == "Five figures is the most that a request can have."
  tab.click(css("#tea"))
  expect not tab.is_visible("Make it a request")
}

test "two figures that are in no pose are both said to be in the way of a request" {
  set_time_limit(120s)
  tab = open_sunday()
  toss(tab, head, 600.0, 200.0)
  toss(tab, head, 600.0, 200.0)
  expect hitch(tab) == "Margot and Hugo are in the way. Every figure has to be in a pose."
}

test "a request can ask for a figure that's in a bath that was moved, but not one beside it" {
  set_time_limit(120s)
  tab = open_sunday()
  for noun in ["chair", "moon", "ladder"] { tab.click("Remove the {noun}") }
  slide(tab, "bath", 520)
  toss_turned(tab, hips, 520.0, 440.0)
  expect line(tab) == "Margot is lounging."
  expect hitch(tab) == ""
  expect tab.texts(css("#figure-0 .choices label")) == ["lounging", "lounging in the bath"]

  tab.click("Close")
  tab.click("Take back")
  toss(tab, head, 420.0, 440.0)
  expect line(tab) == "Margot is almost sitting. Missing: seat on furniture."
  expect hitch(tab) == "Margot is in the way. Every figure has to be in a pose."
}
