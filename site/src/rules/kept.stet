// What's kept of a round while the player is away, and how it comes back.
part of round

import json { Json }

// Touches, roles and stars all follow from the figures, so none of them is saved.
pub data Kept {
  figures: List<Figure>,
  // A window that was saved before figures had names has none. The page always writes them now.
  names: List<Name>? = none,
  ticks_left: Int,
  has_begun: Bool,
  is_open: Bool,
}

pub Kept is Json

// A mannequin that's held or still landing is left out, so the shop doesn't wait for it.
pub fn Round.kept(self) -> Kept {
  Kept {
    figures: @window.map(placed => placed.figure),
    names: @window.map(placed => placed.name),
    ticks_left: @ticks_left,
    has_begun: @has_begun,
    is_open: @phase is :open or @ticks_left == 0,
  }
}

// Gives none if what was kept breaks a rule. Round's own claims see to it that none is skipped.
pub fn Round.restore(scene: Scene, kept: Kept) -> Round? {
  // Nothing is mended or made up, nobody is picked, and the clock waits for a grab.
  claim if result is some(back) {
    identical(back.scene, scene)
      and identical(back.kept(), Kept { ..kept, names: back.kept().names })
      and not back.is_running
      and back.picked is none
  }

  // Each figure has the name that it was saved with, or in an older save, that of its place.
  claim if result is some(back) {
    every i, placed in back.window {
      placed.name == (if kept.names is some(saved) { saved[i] } else { Name.all[i] })
    }
  }

  // Any round that's left comes back, with the same figures, names, touches and time.
  claim every left: Round {
    if identical(left.scene, scene) and identical(left.kept(), kept) {
      result is some(back)
        and identical(back.window, left.window)
        and back.ticks_left == left.ticks_left
        and (back.phase is :open) == (left.phase is :open or left.ticks_left == 0)
    }
  }

  Kept { figures, ticks_left, has_begun, is_open, .. } = kept
  window = try rebuild(scene, figures, names.or_in_order(kept.names, figures.size))
  if not (0 <= ticks_left <= minute) { return none }
  if ticks_left < minute and (scene.is_free_play() or not has_begun) { return none }
  if not window.is_empty() and not has_begun { return none }
  if not is_open and (ticks_left == 0 or is_complete(scene, window)) { return none }
  if is_open and ticks_left > 0 and window.is_empty() { return none }
  Round { scene, phase: if is_open { :open } else { :ready }, window, has_begun, ticks_left }
}

// A Sunday with these figures, which are checked as a saved window's are.
pub fn Round.staged(furniture: Arrangement, figures: [Figure], who: [Name]) -> Round? {
  claim if result is some(back) {
    identical(back.scene, Scene.sunday(furniture))
      and identical(back.kept().figures, figures)
      and back.kept().names == who
      and back.phase is :ready
  }

  claim every thrown: List<Placed> {
    if can_rebuild(Scene.sunday(furniture), figures, who, thrown) {
      result is some(back) and identical(back.window, thrown)
    }
  }

  staging = Scene.sunday(furniture)
  Round { scene: staging, window: try rebuild(staging, figures, who), has_begun: true }
}

// `thrown` is a window of these figures that keeps Round's rules.
pub spec fn can_rebuild(scene: Scene, figures: [Figure], who: [Name], thrown: [Placed]) -> Bool {
  identical(thrown.map(placed => placed.figure), figures)
    and thrown.map(placed => placed.name) == who
    and has_no_namesakes(thrown)
    and thrown.size <= stock
    and all_belong(scene, thrown)
    and every i in 0..thrown.size { not is_complete(scene, thrown[..i]) }
}

// Places the figures in their order, as if each had just come to rest.
fn rebuild(scene: Scene, figures: [Figure], who: [Name]) -> List<Placed>? {
  claim every thrown: List<Placed> {
    if can_rebuild(scene, figures, who, thrown) {
      result is some(window) and identical(window, thrown)
    }
  }

  if figures.size > stock or who.size != figures.size { return none }

  var window = List<Placed>()
  for count, landed in figures {
    invariant every thrown: List<Placed> {
      if can_rebuild(scene, figures, who, thrown) { identical(window, thrown[..count]) }
    }

    solids = obstacles(scene, window)
    if is_complete(scene, window) or not may_stay(landed, solids) { return none }
    if who[..count].has(who[count]) { return none }
    window.push(Placed(who[count], landed, solids))
  }

  window
}
