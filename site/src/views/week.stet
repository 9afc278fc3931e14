// A button for each day's window, with the best that it has earned.
import ../rules/displays { Display }
import ../state/game
import ../state/progress
import ./placard { Rating }

pub view Week() {
  <nav aria-label="The week's windows">
    for display in Display.all {
      <button
        class="brass"
        id={display.name}
        aria-current={if game.display == display { "true" } else { "false" }}
        on.click={game.visit(display)}
      >
        {display.day.first_bytes(3)}
        <small>
          if display.is_free_play() {
            "free"
          } else {
            <Rating stars={progress.best_stars(display)}/>
          }
        </small>
      </button>
    }
  </nav>
}
