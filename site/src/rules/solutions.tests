// Recorded throws that win each request and strike each pose. After a change to the physics or the
// furniture, these say what can no longer be reached.
import ./body { Part }
import ./displays { Display }
import ./figure { Facing }
import ./poses { Pose }
import ./throwing { toss, usual_round }

// A throw for each of a window's roles, in their order.
pub fn solution(display: Display) -> List<(Part, Facing, F64, F64)> {
  match display {
    :tea => [(:head, :left, 610, 440), (:near_hand, :left, 330, 440)]
    :friends => [(:head, :left, 520, 310), (:head, :left, 400, 310), (:near_hand, :left, 340, 310)]
    :decorating => [(:head, :left, 790, 310), (:head, :left, 360, 310), (:hips, :left, 310, 440)]
    :proposal => [(:head, :left, 760, 310), (:head, :right, 420, 310), (:head, :left, 580, 310)]
    :spa => [
      (:near_hand, :right, 440, 310), (:head, :right, 550, 310),
      (:head, :left, 560, 440), (:near_hand, :left, 480, 310),
    ]
    :circus => [
      (:head, :left, 670, 440), (:head, :left, 770, 310),
      (:head, :left, 630, 310), (:head, :right, 285, 470), (:near_hand, :left, 340, 440),
    ]
    :after_hours => []
  }
}

test "every request can be met with no figure to spare, which opens the shop" {
  display = each(Display.all.filter(it => not it.is_free_play()))
  var game = usual_round(display)
  for (grip, facing, x, y) in solution(display) {
    expect game.phase is :ready
    toss(edit game, grip, facing, x, y)
  }

  expect game.phase is :open and game.seconds_left() > 30
  expect game.window.size == display.roles().size
}

// A throw that does what the pose's tip says.
table following_tip(pose: Pose) -> (Display, Part, Facing, F64) {
  :headstand  => (:circus, :near_foot, :left, 495)
  :lap        => (:tea, :head, :left, 620)
  :waving     => (:tea, :near_hand, :left, 330)
  :leaning    => (:tea, :head, :left, 490)
  :kicking    => (:spa, :near_foot, :right, 350)
  :kneeling   => (:proposal, :head, :right, 520)
  :bowing     => (:tea, :head, :right, 610)
  :sitting    => (:tea, :head, :left, 610)
  :lounging   => (:spa, :hips, :right, 520)
  :draped     => (:spa, :head, :right, 780)
  :fainted    => (:tea, :hips, :left, 350)
  :picnicking => (:tea, :head, :left, 510)
  :crawling   => (:tea, :head, :right, 320)
  :face_down  => (:tea, :head, :right, 400)
}

test "every pose can be struck by following its tip" {
  pose = each(Pose.all)
  (display, grip, facing, x) = following_tip(pose)
  var game = usual_round(display)
  if pose is :lap | :leaning { toss(edit game, :head, :left, 610, 440) }
  toss(edit game, grip, facing, x, 440)
  expect game.window.last() is some(placed) and poses.recognize(placed).has(pose)
}
