// The finished window's caption, and what the manager made of it.
import ../rules/caption
import ../rules/displays { Display }
import ../state/days
import ../state/emptying
import ../state/game
import ../state/showing

pub view Rating(stars: Int) {
  <span class="rating" role="img" aria-label="{stars} of 3 stars">
    "{"★".repeat(stars)}{"☆".repeat(3 - stars)}"
  </span>
}

pub view Placard() {
  live is_passed = game.stars >= 2

  // The card takes the focus, and not a button, so that a Space meant for a throw doesn't skip it.
  <div class="placard" role="group" aria-label="The finished window" tabindex="-1" autofocus>
    <p id="caption">{showing.words}</p>
    <div class="ending">
      if showing.is_makers {
        <p id="makers" role="status">"This is the maker's window."</p>
      } else if not game.scene.is_free_play() {
        <p id="verdict"><Rating stars={game.stars}/><q>{caption.verdict(game.stars)}</q></p>
      }
      if not showing.is_makers {
        <button class="brass" class.lit={not @is_passed} on.click={emptying.dress_again()}>
          "Dress it again"
        </button>
      }
      if showing.answered is not none {
        <button class="brass" class.lit={showing.is_makers} on.click={showing.toggle()}>
          if showing.is_makers { "Back to my window" } else { "See how it was done" }
        </button>
      }
      if game.day is :weekly(display) and Display.all.get(Int(display) + 1) is some(next) {
        <button class="brass" class.lit={@is_passed} on.click={days.visit(:weekly(next))}>
          "On to {next.day}"
        </button>
      }
    </div>
  </div>
}
