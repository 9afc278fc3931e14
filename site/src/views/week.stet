// A button for each day's window, with the best that it has earned.
import ../rules/scene
import ../state/days
import ../state/game
import ../state/guest
import ../state/progress
import ./placard { Rating }

pub view Week() {
  <nav aria-label="The week's windows">
    for day in scene.days if day is not :guest or guest.request is not none key day.id() {
      <button
        class="brass"
        id={day.id()}
        aria-current={if game.day == day { "true" } else { "false" }}
        on.click={days.visit(day)}
      >
        if day is :guest { {day.label()} } else { {day.label().first_bytes(3)} }
        <small>
          if day is :weekly(display) and display.is_free_play() {
            "free"
          } else {
            <Rating stars={progress.best_stars(day)}/>
          }
        </small>
      </button>
    }
  </nav>
}
