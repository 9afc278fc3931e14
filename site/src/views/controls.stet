// The buttons under the window.
import icons { Icon }
import ../rules/round { stock }
import ../state/commands { Handle, Move }
import ../state/emptying
import ../state/game

pub view Controls() {
  <div class="controls">
    <div class="group" role="group" aria-label="Hold by">
      <span aria-hidden="true">"Hold by"</span>
      for handle in Handle.all {
        <MoveButton move={:grab(handle)} aria-pressed={game.grip == handle.part}>
          {handle.label}
        </MoveButton>
      }
    </div>
    <div class="group">
      <MoveButton move={:turn_around}>
        <Icon name={icons.arrow_left_right}/>"Turn around"
      </MoveButton>
      <MoveButton move={:take_back}>
        <Icon name={icons.undo_2}/>
        if game.picked is some(name) { "Take back {name.label}" } else { "Take back" }
      </MoveButton>
    </div>
    <div class="group">
      <span>"{stock - game.window.size} left"</span>
      <button class="brass" disabled={not game.can_open} on.click={game.open_early()}>
        "Open the shop"
      </button>
    </div>
  </div>

  // It has a row of its own, so that no other button moves when it appears.
  if game.has_begun {
    <button class="brass again" on.click={emptying.dress_again()}>"Dress it again"</button>
  }
}

view MoveButton(move: Move, children: view(), ...button) {
  <button class="brass" disabled={not commands.is_allowed(move)} on.click={commands.run(move)} ...>
    children()
  </button>
}
