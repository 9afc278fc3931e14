import ./geometry { point }
import ./throwing { crowded_sunday, launch, toss, usual_round }

// Margot sits on the chair, and Hugo is waving and fainting.
pub fn tea_for_two() -> Round {
  var sunday = Round.fresh(Scene.sunday(Arrangement.usual(:tea)))
  toss(edit sunday, :head, :left, 610, 440)
  toss(edit sunday, :near_hand, :left, 380, 440)
  sunday
}

pub const duchess = Role { title: "duchess", pose: :sitting, on: :chair }
pub const butler = Role { title: "butler", pose: :waving }

test "a request needs one to five figures, each in a pose, and nobody landing" {
  expect hitch(usual_round(:after_hours)) == :no_figure
  var sunday = tea_for_two()
  sunday.grab(:head)
  expect hitch(sunday) is none
  sunday.put_down()

  toss(edit sunday, :head, :left, 780, 300)
  expect hitch(sunday) == :no_pose([:odette])
  sunday.take_back()
  launch(edit sunday, :head, :left, 1, point(400.0, 400.0))
  expect hitch(sunday) == :landing(:odette)
  expect Challenge.of(sunday, "Tea", [duchess, butler]) is none

  expect hitch(crowded_sunday(count: 6)) == :too_many
}

test "a figure can be asked for each pose that it's in, and the piece that it does that on" {
  wishes = tea_for_two().window.map(placed => choices(placed).map(it => it.wish()).join(", "))
  expect wishes == ["sitting, sitting on the chair", "waving, fainting"]
}

test "a request is refused unless each figure plays its own role" {
  sunday = tea_for_two()
  expect Challenge.of(sunday, "Tea", [duchess, butler]) is not none
  broken: List<List<Role>> = [
    [duchess],
    [butler, duchess],
    [duchess, butler, Role { ..butler, title: "footman" }],
    [Role { ..duchess, on: :tea_table }, butler],
    [duchess, Role { ..butler, pose: :kneeling }],
    [duchess, Role { ..butler, on: :chair }],
  ]
  for roles in broken { expect Challenge.of(sunday, "Tea", roles) is none }
}

fn titled(title: Str, first: Str, second: Str) -> Fault? {
  fault(title, [Role { ..duchess, title: first }, Role { ..butler, title: second }])
}

test "titles are measured in the characters that a reader sees, in any language" {
  one = each("a", "茶", "e\u{301}", "कि", "🇫🇷", "👩🏽‍❤️‍💋‍👨🏿")
  expect titled(one, one, "b") is none and titled(one.repeat(40), "b", one.repeat(24)) is none
  expect titled(one.repeat(41), "a", "b") == :bad_title
  expect titled("Tea", "b", one.repeat(25)) == :bad_role(1)
}

test titled {
  "", "a", "b"                   => some(:bad_title)
  "Tea ", "a", "b"               => some(:bad_title)
  "Tea", "", "b"                 => some(:bad_role(0))
  "Tea", "Duchess", "duchess"    => some(:alike(0, 1))
  "Tea", "ÉLÈVE", "e\u{301}lève" => some(:alike(0, 1))
  "Tea", "ΘΕΌΣ", "θεός"          => some(:alike(0, 1))
  "Tea", "STRASSE", "Straße"     => some(:alike(0, 1))
  "Tea", "tea", "thé"            => none
}

expect titled("a" + "\u{301}".repeat(10_000), "a", "b") == :bad_title

test "a figure that lies beside the bath can't be asked to lounge in it" {
  var sunday = Round.fresh(Scene.sunday(Arrangement.usual(:spa)))
  toss(edit sunday, :near_hand, :right, 550, 320)
  expect choices(sunday.window[0]).map(it => it.wish()).join(", ") == "waving"
}
