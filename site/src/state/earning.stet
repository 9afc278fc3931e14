// Adds the poses and stars of the window that's showing to the player's progress.
import ../rules/poses
import ./game
import ./progress

// An import's tasks run first. So a link is opened before these look at the day that it leaves.
import ./links

task keep_poses {
  restart on game.window

  latest = game.window.last() else return
  for pose in poses.recognize(latest) { progress.keep_struck(pose) }
}

task keep_stars {
  run while game.is_open
  restart on game.scene, game.stars

  progress.keep_best(game.scene, game.stars)
}
