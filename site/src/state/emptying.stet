// "Dress it again", and the question that it asks first.
import widgets/dialog
import ../rules/scene { Day }
import ./game
import ./other_tabs

pub live is_asking = dress_again.running

pub action dress_again() {
  skip if running

  other_tabs.give_way()
  asked_about: Day? = if game.window.is_empty() { none } else { game.day }
  if asked_about is not none {
    is_agreed = await dialog.confirm(
      "Dress {game.day.label()}'s window again?",
      detail: "Everyone in it goes back into stock.",
      accept: "Empty the window",
      decline: "Keep it",
      is_destructive: true,
    )
    if not is_agreed { return }
  }

  // News from another tab may bring a figure, or another day, that nobody was asked about.
  game.change(it => if it.window.is_empty() or it.scene.day() == asked_about { it.start_over() })
}
