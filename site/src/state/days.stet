// Going from one day's window to another's, and taking in a guest.
import ../rules/challenge { Challenge }
import ../rules/round { Round }
import ../rules/scene { Day }
import ./game
import ./guest
import ./other_tabs
import ./progress
import ./shelf

pub fn visit(next: Day) {
  if next == game.day { return }
  leave()

  // This tab has only been following the day that it showed.
  shelf.read_again(next)
  game.load(next)
}

fn leave() {
  // Giving way stops the clock, so a round that another tab has overtaken isn't saved.
  other_tabs.give_way()
  if game.now.is_running { shelf.save(game.now) }

  // Leaving opens a shop that was only waiting for a throw to land.
  if game.now.kept().is_open { progress.keep_best(game.scene, game.stars) }
}

// The guest that `request` would replace, if it has a figure or a star to lose in any tab.
pub fn guest_at_risk(request: Challenge) -> Challenge? {
  shelf.read_again(:guest)
  earlier = try guest.request
  if earlier == request { return none }
  if guest.best_stars > 0 or not shelf.load(:guest).window.is_empty() { earlier } else { none }
}

// Shows a friend's request. Unless it's the guest already, it starts with no figures or stars.
pub fn welcome(request: Challenge) {
  // Another tab may have taken in this very request while the player was being asked.
  shelf.read_again(:guest)
  if guest.request != request {
    guest.replace(request)
    shelf.save(Round.fresh(:guest(request)))
  }

  // If the old guest is showing, `visit` does nothing, so its round has to give way here.
  other_tabs.give_way()
  visit(:guest)
}

task remember_the_day {
  restart on game.day

  shelf.set_last_day(game.day)
}
