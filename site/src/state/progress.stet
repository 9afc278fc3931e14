// What the browser remembers between visits.
import json { Json }
import storage
import ../rules/displays { Display }
import ../rules/review { Stars }
import ./game

// Displays are kept by name, so that one can be added or dropped later.
data Progress { best_stars: Map<Text, Stars> = Map() }
Progress is Json

live saved = storage.slot("progress", Progress {})

pub fn best_stars(display: Display) -> Stars { @saved.value.best_stars.get(display.name) else 0 }

task keep_stars {
  run while game.is_open and not game.display.is_free_play()

  (name, stars) = (game.display.name, game.stars)
  @saved.change(it => it.best_stars[name] = max(it.best_stars.get(name) else 0, stars))
}
