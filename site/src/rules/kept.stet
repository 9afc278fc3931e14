// What's kept of a round while the player is away, and how it comes back.
part of round

import json { Json }

// Names, touches, roles and stars all follow from the figures, so none of them is saved.
pub data Kept { figures: List<Figure>, ticks_left: Int, has_begun: Bool, is_open: Bool }
pub Kept is Json

// A mannequin that's held or still landing is left out, so the shop doesn't wait for it.
pub fn Round.kept(self) -> Kept {
  Kept {
    figures: @window.map(placed => placed.figure),
    ticks_left: @ticks_left,
    has_begun: @has_begun,
    is_open: @phase is :open or @ticks_left == 0,
  }
}

// Gives none if what was kept breaks a rule. Round's own claims see to it that none is skipped.
pub fn Round.restore(scene: Scene, kept: Kept) -> Round? {
  // Nothing is mended or made up, and the clock waits for a grab.
  claim if result is some(back) {
    identical(back.scene, scene) and identical(back.kept(), kept) and not back.is_running
  }

  // Any round that's left comes back, with the same figures, touches and time.
  claim every left: Round {
    if identical(left.scene, scene) and identical(left.kept(), kept) {
      result is some(back)
        and identical(back.window, left.window)
        and back.ticks_left == left.ticks_left
        and (back.phase is :open) == (left.phase is :open or left.ticks_left == 0)
    }
  }

  Kept { figures, ticks_left, has_begun, is_open } = kept
  window = try rebuild(scene, figures)
  if not (0 <= ticks_left <= minute) { return none }
  if ticks_left < minute and (scene.is_free_play() or not has_begun) { return none }
  if not window.is_empty() and not has_begun { return none }
  if not is_open and (ticks_left == 0 or is_complete(scene, window)) { return none }
  if is_open and ticks_left > 0 and window.is_empty() { return none }
  Round { scene, phase: if is_open { :open } else { :ready }, window, has_begun, ticks_left }
}

// A Sunday with these figures, which are checked as a saved window's are.
pub fn Round.staged(furniture: Arrangement, figures: [Figure]) -> Round? {
  claim if result is some(back) {
    identical(back.scene, Scene.sunday(furniture))
      and identical(back.kept().figures, figures)
      and back.phase is :ready
  }

  claim every thrown: List<Placed> {
    if can_rebuild(Scene.sunday(furniture), figures, thrown) {
      result is some(back) and identical(back.window, thrown)
    }
  }

  staging = Scene.sunday(furniture)
  Round { scene: staging, window: try rebuild(staging, figures), has_begun: true }
}

// `thrown` is a window of these figures that keeps Round's rules.
pub spec fn can_rebuild(scene: Scene, figures: [Figure], thrown: [Placed]) -> Bool {
  identical(thrown.map(placed => placed.figure), figures)
    and thrown.size <= stock
    and all_belong(scene, thrown)
    and every i in 0..thrown.size { not is_complete(scene, thrown[..i]) }
}

// Places the figures in their order, as if each had just come to rest.
fn rebuild(scene: Scene, figures: [Figure]) -> List<Placed>? {
  claim every thrown: List<Placed> {
    if can_rebuild(scene, figures, thrown) { result is some(window) and identical(window, thrown) }
  }

  if figures.size > stock { return none }

  var window = List<Placed>()
  for count, landed in figures {
    invariant every thrown: List<Placed> {
      if can_rebuild(scene, figures, thrown) { identical(window, thrown[..count]) }
    }

    solids = obstacles(scene, window)
    if is_complete(scene, window) or not may_stay(landed, solids) { return none }
    window.push(Placed(Name.all[count], landed, solids))
  }

  window
}
