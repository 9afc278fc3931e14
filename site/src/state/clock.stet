// The frame loop, which moves the round on, and what makes it wait.
import ../physics/motion { tick_seconds }
import ./emptying
import ./game
import ./links
import ./reading
import ./sound

live is_paused = reading.is_handbook_open or emptying.is_asking or links.is_asking

// Ticks have a fixed length, so a throw lands the same way at any frame rate.
task play {
  run while game.now.is_running and not game.is_open and not @is_paused

  var last_frame = await Window.next_frame(), owed = 0.0
  loop {
    frame = await Window.next_frame()

    // A hidden tab gets no frames, and shouldn't use up the minute.
    owed += min(frame - last_frame, 100.0) / 1000.0
    last_frame = frame
    var knock = 0.0
    game.change(it => {
      while owed >= tick_seconds {
        owed -= tick_seconds
        knock = max(knock, it.tick())
      }
    })

    sound.knock(knock)
  }
}
