// Gives roles to figures. `fits` has an entry for each role, which lists the numbers of the figures
// that could play it. A cast has the number of the one that does, if any.

// Fills as many roles as can be filled. So a figure that could play two gives up the one that
// somebody else can take. Of equally full casts it takes the one with the earliest figures, so that
// a spare is always the newcomer, whom nobody can be resting on.
pub fn cast(fits: [List<Int>]) -> List<Int?> {
  claim result.size == fits.size and is_fair(result, fits, fits.size, [])

  // No mannequin ever has two roles.
  claim every i, a in result {
    every j, b in result { i == j or a is none or a != b }
  }

  // No fair cast fills more.
  claim every other: List<Int?> {
    if other.size == fits.size and is_fair(other, fits, fits.size, []) {
      filled(other) <= filled(result)
    }
  }

  best(fits, fits.size, [])
}

pub fn filled(players: [Int?]) -> Int { players.count(it => it is not none) }

// Each of the first `roles` roles is empty, or has a figure of its own that fits it and isn't busy.
spec fn is_fair(players: [Int?], fits: [List<Int>], roles: Int, busy: [Int]) -> Bool {
  0 <= roles <= min(players.size, fits.size) and every role in 0..roles {
    if players[role] is some(number) {
      fits[role].has(number)
        and not busy.has(number)
        and every earlier in 0..role { players[earlier] != players[role] }
    }
  }
}

// Tries every way to cast the first `roles` roles. A request has only a few.
fn best(fits: [List<Int>], roles: Int, busy: [Int]) -> List<Int?> {
  require 0 <= roles <= fits.size
  claim result.size == roles and is_fair(result, fits, roles, busy)
  claim every other: List<Int?> {
    if is_fair(other, fits, roles, busy) { filled(other[..roles]) <= filled(result) }
  }

  if roles == 0 { return [] }
  last = roles - 1
  var chosen = best(fits, last, busy)
  chosen.push(none)
  for at, number in fits[last] {
    invariant chosen.size == roles and is_fair(chosen, fits, roles, busy)
    invariant every other: List<Int?> {
      if is_fair(other, fits, roles, busy)
          and (if other[last] is some(it) { fits[last][..at].has(it) }) {
        filled(other[..roles]) <= filled(chosen)
      }
    }

    if busy.has(number) { continue }
    var players = best(fits, last, busy + [number])
    players.push(number)

    // A rival cast that gives this figure the last role can't have used it for an earlier one.
    prove every other: List<Int?> {
      if is_fair(other, fits, roles, busy) and other[last] == some(number) {
        is_fair(other, fits, last, busy + [number]) and filled(other[..roles]) <= filled(players)
      }
    }

    if is_better(players, chosen) { chosen = players }
  }

  chosen
}

fn is_better(one: [Int?], other: [Int?]) -> Bool {
  filled(one) > filled(other) or (filled(one) == filled(other) and lateness(one) < lateness(other))
}

fn lateness(players: [Int?]) -> i128 { players.sum(it => i128(it else 0)) }
