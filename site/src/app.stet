// A game in which mannequins are thrown into a shop window, and judged on how they land.
import icons { Icon }
import widgets/dialog
import ./rules/round { Round }
import ./state/commands
import ./state/days
import ./state/game
import ./state/links
import ./state/reading
import ./state/shelf
import ./state/sound
import ./views/commentary { Commentary }
import ./views/controls { Controls }
import ./views/handbook { Handbook }
import ./views/placard { Placard }
import ./views/request { Request }
import ./views/stage { Stage }
import ./views/week { Week }

// Nothing calls these. They're imported so that their tasks run.
import ./state/clock
import ./state/earning

// "Dress it again" removes no figure without a yes. A round starts afresh in only two other ways:
// with nothing saved that can be used, and for a new guest, which has a question of its own.
claim before Round.start_over(dressed) { dressed.window.is_empty() or dialog.confirm returned true }
claim never uses Round.fresh except [Round.start_over, shelf.load, days.welcome]

view Page() {
  <main class="light" on.keydown={commands.press(event)}>
    <header>
      <h1>"Mannequins " <i>"Before Opening"</i></h1>
      <Week/>
      <button class="brass" aria-label="Handbook" on.click={reading.open_handbook()}>
        <Icon name={icons.book_open}/><span class="wide-only">"Handbook"</span>
      </button>
      <button
        class="brass icon"
        aria-label={if sound.is_muted { "Unmute" } else { "Mute" }}
        on.click={sound.toggle()}
      >
        <Icon name={if sound.is_muted { icons.volume_x } else { icons.volume_2 }}/>
      </button>
    </header>
    <div class="shop" class.sunday={game.scene.is_free_play()}>
      <section>
        <Stage/>
        if game.is_open {
          <Placard/>
        } else {
          <Commentary/>
          <Controls/>
        }
      </section>
      <Request/>
    </div>
    if reading.is_handbook_open { <Handbook on.close={reading.close_handbook()}/> }
    if links.is_refused { <Refusal/> }
    <dialog.ConfirmDialog/>
  </main>
}

view Refusal() {
  <dialog.AlertDialog class="confirm" aria-labelledby="refusal" on.close={links.dismiss()}>
    <h2 id="refusal">"This link can't be used"</h2>
    <p>"It may have been cut short or altered, so ask for it again. Nothing here has changed."</p>
    <div class="confirm-buttons">
      <button class="primary" on.click={links.dismiss()}>"Back to the shop"</button>
    </div>
  </dialog.AlertDialog>
}
