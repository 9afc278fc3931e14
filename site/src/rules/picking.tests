// Picking a figure and taking it back, among real throws.
import ./caption
import ./displays { Display }
import ./geometry { point }
import ./throwing { Throw, brought_back, launch, toss, usual_round }

fn who(game: Round) -> List<Name> { game.window.map(placed => placed.name) }

fn take_out(edit game: Round, name: Name) -> ignorable Snag? {
  game.pick(name)
  game.take_back()
}

// Margot, Hugo and Odette, each on a piece of their own.
fn three_apart() -> Round {
  var sunday = usual_round(:after_hours)
  toss(edit sunday, :head, :left, 360, 440)
  toss(edit sunday, :hips, :right, 600, 300)
  toss(edit sunday, :head, :left, 800, 300)
  sunday
}

// Tuesday, with Margot on the chair and Hugo thrown at her.
fn old_friends(grip: Part, facing: Facing, x: F64) -> Round {
  var game = usual_round(:friends)
  toss(edit game, :head, :left, 520, 310)
  toss(edit game, grip, facing, x, 310)
  expect game.window[1].touches.any(it => it.owner is :figure(0, _))
  game
}

test "taking a figure back renames nobody, and the first free name is thrown next, as the latest" {
  var game = three_apart()
  take_out(edit game, :hugo)
  take_out(edit game, :margot)
  expect who(game) == [:odette] and game.current_name() == :margot
  toss(edit game, :hips, :right, 600, 300)
  expect who(game) == [:odette, :margot] and game.current_name() == :hugo
  expect brought_back(game)?.window == game.window
  game.take_back()
  expect who(game) == [:odette]
}

test "a held mannequin stays who it is, though an earlier name comes free" {
  var game = three_apart()
  game.grab(:head)
  game.take_back()
  game.turn_around()
  game.grab(:hips)
  expect game.current_name() == :felix

  var put_down = copy game
  put_down.put_down()
  expect put_down.current_name() == :odette
  toss(edit game, :head, :left, 800, 300)
  expect who(game) == [:margot, :hugo, :felix] and game.current_name() == :odette
}

test "nobody is picked who isn't in the window, or while someone is held" {
  var game = three_apart()
  game.pick(:felix)
  expect game.picked is none
  game.pick(:hugo)
  game.grab(:head)
  expect game.picked is none
  game.pick(:hugo)
  game.pick_next()
  expect game.picked is none
}

test "a pick lasts through a throw, and nobody is taken back until that ends" {
  var game = three_apart()
  launch(edit game, :head, :left, 1, point(480.0, 440.0))
  game.pick(:hugo)
  while game.phase is :thrown(_) {
    expect game.take_back() == :landing(:felix) and game.picked == :hugo
    game.tick()
  }

  expect game.picked is none and game.window.size == 4
}

test "a figure stays while a later one would fall, slowly topple or lose a pose without it" {
  (grip, facing, x, snag) = each(
    (Part.head, Facing.left, 540.0, Snag.would_fall(:hugo)),
    (Part.head, Facing.right, 380.0, Snag.would_fall(:hugo)),
    (Part.hips, Facing.left, 460.0, Snag.would_lose(:hugo, :leaning)),
  )
  var game = old_friends(grip, facing, x)
  game.pick(:margot)
  before = copy game
  expect game.take_back() == snag and game == before
  take_out(edit game, :hugo)
  take_out(edit game, :margot)
  expect game.window.is_empty()
}

test "a figure that would slowly topple without its friend still passes for held up" {
  game = old_friends(:head, :right, 380)
  expect flight.is_held_up(game.window[1].figure, room.solids(game.scene.props(), []))
}

test "a figure that's merely touched can go, and is then touched no more" {
  var game = old_friends(:head, :left, 360)
  expect take_out(edit game, :margot) is none and who(game) == [:hugo]
  expect game.window[0].touches.all(it => it.owner is not :figure(_, _))
  expect brought_back(game)?.window == game.window
}

test "friends are still named rightly once someone before them has gone" {
  var game = usual_round(:friends)
  toss(edit game, :head, :left, 850, 300)
  toss(edit game, :head, :left, 520, 310)
  toss(edit game, :head, :left, 400, 310)
  expect take_out(edit game, :margot) is none
  expect caption.write([], game.window)
    == "Hugo sits beautifully on the chair. Odette leans fondly on Hugo."
  expect take_out(edit game, :hugo) == :would_fall(:odette)
}

type Middle = Int where 400 <= it <= 740
type Scatter = Int where -140 <= it <= 140

test "whoever is taken from a pile, the rest stay as they were, and come back after a reload" (
  display: Display,
  middle: Middle,
  throws: [Throw<Scatter>; 3],
) {
  set_time_limit(240s)
  var pile = usual_round(display)
  for it in throws {
    toss(edit pile, it.grip, it.facing, F64(middle + it.x), F64(it.y))
  }

  if not pile.can_take_back() { return }

  for name in who(pile) {
    var game = copy pile
    if take_out(edit game, name) is not none {
      expect game.window == pile.window and who(pile).last() != name
      continue
    }

    others = pile.window.filter(it => it.name != name)
    expect game.window.map(it => (it.name, it.figure, poses.recognize(it)))
      == others.map(it => (it.name, it.figure, poses.recognize(it)))
    expect brought_back(game)?.window == game.window and game.current_name() == name
  }
}
