// What the browser remembers between visits.
import json { Json }
import storage
import ../rules/displays { Display }
import ../rules/poses { Pose }
import ../rules/review { Stars }
import ../rules/scene { Day, Scene }
import ./guest

// Displays and poses are kept by name, so that one can be added or dropped later.
data Progress { best_stars: Map<Text, Stars> = Map(), struck: List<Text> = [] }
Progress is Json

live saved = storage.slot("progress", Progress {})

pub fn best_stars(day: Day) -> Stars {
  if day is :weekly(display) {
    @saved.value.best_stars.get(display.name) else 0
  } else {
    guest.best_stars
  }
}

pub fn has_struck(pose: Pose) -> Bool { @saved.value.struck.has(pose.name) }

pub fn keep_struck(pose: Pose) {
  if not has_struck(pose) { @saved.change(it => it.struck.push(pose.name)) }
}

pub fn keep_best(played: Scene, stars: Stars) {
  match played {
    :weekly(display, _) => keep_weeks_best(display, stars)
    :guest(request) => guest.keep_best(request, stars)
  }
}

fn keep_weeks_best(display: Display, stars: Stars) {
  if display.is_free_play() or stars <= best_stars(:weekly(display)) { return }
  name = display.name
  @saved.change(it => it.best_stars[name] = max(it.best_stars.get(name) else 0, stars))
}
