// Picking a figure in the window, and taking one back.
part of round

pub fn Round.can_pick(self) -> Bool { @phase is :ready | :thrown(_) and not @window.is_empty() }

// With none, this ends the pick.
pub fn Round.pick(edit self, name: Name?) {
  claim identical(self, Round { ..old self, picked: @picked })
  claim if old @phase is :ready | :thrown(_) and (if name is some(it) { is_among(it, @window) }) {
    @picked == name
  } else {
    @picked == old @picked
  }

  if name is some(it) and not (@can_pick() and is_among(it, @window)) { return }
  @picked = name
}

// The picked figure's place in the order of throwing.
pub fn Round.picked_number(self) -> Int? {
  claim (result is none) == (@picked is none)
  claim if result is some(number) {
    0 <= number < @window.size and @picked == @window[number].name
  }

  name = try @picked
  @window.find_where(placed => placed.name == name)
}

// Picks each figure in turn, round and round.
pub fn Round.pick_next(edit self) {
  claim identical(self, Round { ..old self, picked: @picked })
  claim (@picked is not none) == old @can_pick()
  claim if @picked_number() is some(number) {
    if old @picked_number() is some(before) and before < @window.size - 1 {
      number == before + 1
    } else {
      number == 0
    }
  }

  if not @can_pick() { return }
  next = if @picked_number() is some(number) { (number + 1) % @window.size } else { 0 }
  @picked = @window[next].name
}

// Why a figure has to stay. Each names another one, which is landing or needs it.
pub type Snag = landing(Name) | would_fall(Name) | would_lose(Name, Pose)

// Returns the picked figure to stock, or the latest if nobody is picked. The others can't move or
// change their poses, so one that a later figure needs has to stay.
pub fn Round.take_back(edit self) -> ignorable Snag? {
  spec gone = old @picked_number() else old @window.size - 1
  spec is_taken = old @can_take_back() and result is none
  claim takes_no_time(old self, self)
  claim if not is_taken { identical(self, old self) }
  claim if old @landing() is some(name) { result == :landing(name) }

  // It's refused exactly when a later figure needs it.
  claim if old @can_take_back() {
    (result is none) == every later in gone + 1..old @window.size {
      can_do_without(@scene, old @window, gone, later)
    }
  }

  // Just that figure goes. The rest keep their order, names, places and poses.
  claim if is_taken {
    @picked is none and @window.size == old @window.size - 1 and every i, placed in @window {
      if i < gone {
        identical(placed, (old @window)[i])
      } else {
        looks_the_same(placed, (old @window)[i + 1])
      }
    }
  }

  if @landing() is some(name) { return :landing(name) }
  if not @can_take_back() { return none }

  number = @picked_number() else @window.size - 1
  var rest: List<Placed> = @window[..number]
  for before in @window[number + 1..] {
    solids = obstacles(@scene, rest)
    if not may_stay(before.figure, solids)
        or (is_touching(before, number) and not flight.keeps_balance(before.figure, solids)) {
      return :would_fall(before.name)
    }

    after = Placed(before.name, before.figure, solids)
    (had, has) = (poses.recognize(before), poses.recognize(after))
    if Pose.all.first_where(pose => had.has(pose) != has.has(pose)) is some(pose) {
      return :would_lose(before.name, pose)
    }

    rest.push(after)
    if is_complete(@scene, rest) { panic("taking a figure back can't fill a role") }
  }

  @window = rest
  @picked = none
  @missed = none
  none
}

fn is_touching(placed: Placed, number: Int) -> Bool {
  placed.touches.any(touch => touch.owner is :figure(other, _) and other == number)
}

spec fn looks_the_same(one: Placed, other: Placed) -> Bool {
  one.name == other.name and identical(one.figure, other.figure) and every pose: Pose {
    poses.recognize(one).has(pose) == poses.recognize(other).has(pose)
  }
}

// If figure `gone` weren't there, figure `later` would stay up, and be in the same poses.
spec fn can_do_without(scene: Scene, window: [Placed], gone: Int, later: Int) -> Bool {
  placed = window[later]
  solids = obstacles(scene, window[..gone] + window[gone + 1..later])
  may_stay(placed.figure, solids)
    and (if is_touching(placed, gone) { flight.keeps_balance(placed.figure, solids) })
    and looks_the_same(Placed(placed.name, placed.figure, solids), placed)
}
