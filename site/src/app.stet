// A game in which mannequins are thrown into a shop window, and judged on how they land.
import ./state/commands
import ./state/game
import ./views/commentary { Commentary }
import ./views/controls { Controls }
import ./views/placard { Placard }
import ./views/request { Request }
import ./views/stage { Stage }
import ./views/week { Week }

view Page() {
  <main class="light" on.keydown={commands.press(event)}>
    <header>
      <h1>"Mannequins " <i>"Before Opening"</i></h1>
      <Week/>
    </header>
    <div class="shop">
      <section>
        <Stage/>
        if game.is_open {
          <Placard/>
        } else {
          <Commentary/>
          <Controls/>
        }
      </section>
      <Request/>
    </div>
  </main>
}
