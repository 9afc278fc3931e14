// Whose window the page shows. "See how it was done" only changes what's drawn, so that it can earn
// no stars or poses.
import ../rules/caption
import ../rules/challenge { Challenge }
import ../rules/review { Standing }
import ./game

var is_looking = false

// The request whose answer may be looked at.
pub live answered: Challenge? = if game.is_open and game.scene is :guest(request) {
  request
} else {
  none
}

live shown: Challenge? = if @is_looking { @answered } else { none }

pub live is_makers = @shown is not none
pub live window = if @shown is some(request) { request.answer } else { game.window }

pub live standings = if @is_makers {
  List.filled_by(@window.size, number => Standing.filled(number))
} else {
  game.standings
}

pub live filled = @standings.count(standing => standing is :filled(_))

pub live words = if @shown is some(request) {
  caption.write_cast(request.roles, request.answer, request.players())
} else {
  caption.write(game.roles, game.window)
}

pub fn toggle() { @is_looking = not @is_makers }

task go_back {
  restart on @answered

  @is_looking = false
}
