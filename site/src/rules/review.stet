// Checks a window against the manager's request.
import ./casting
import ./conditions { Condition }
import ./displays { Role }
import ./measures { Placed }
import ./poses { judge, lacks_one, lacks_only }

// For each role, the number of the figure that plays it.
pub fn cast(roles: [Role], window: [Placed]) -> List<Int?> {
  claim result.size == roles.size

  // Whoever plays a role is in the window, and meets every one of its conditions.
  claim every i, player in result {
    if player is some(number) {
      0 <= number < window.size and every condition in roles[i].conditions(window[number]) {
        condition.is_met(window[number])
      }
    }
  }

  // No mannequin has two roles.
  claim every i, a in result {
    every j, b in result { i == j or a is none or a != b }
  }

  // No other way of giving out the roles, one to a mannequin, would fill more of them.
  claim every other: List<Int?> {
    if could_play(other, roles, window) { casting.filled(other) <= casting.filled(result) }
  }

  casting.cast(roles.map(role => fitting(role, window)))
}

pub spec fn could_play(players: [Int?], roles: [Role], window: [Placed]) -> Bool {
  players.size == roles.size and every i, player in players {
    if player is some(number) {
      0 <= number < window.size
        and judge(roles[i].conditions(window[number]), window[number]) is :met
        and every earlier in 0..i { players[earlier] != player }
    }
  }
}

fn fitting(role: Role, window: [Placed]) -> List<Int> {
  claim every number: Int {
    result.has(number)
      == (0 <= number < window.size
        and judge(role.conditions(window[number]), window[number]) is :met)
  }

  var numbers = List<Int>()
  for number, placed in window {
    if judge(role.conditions(placed), placed) is :met { numbers.push(number) }
  }

  numbers
}

// How a role is getting on. With `busy`, a figure would do if it weren't playing `other`.
pub type Standing =
  | filled(number: Int)
  | near_miss(number: Int, missing: Condition)
  | busy(number: Int, other: Role)
  | vacant

pub fn standings(roles: [Role], window: [Placed]) -> List<Standing> {
  claim result.size == roles.size
  claim every i, standing in result { standing.player() == cast(roles, window)[i] }
  claim every i, standing in result {
    standing is :filled(_) or explains(standing, roles[i], roles, cast(roles, window), window)
  }

  players = cast(roles, window)
  List.filled_by(roles.size, i => match players[i] {
    some(number) => Standing.filled(number)
    none => why_vacant(roles[i], roles, players, window)
  })
}

// What's said of a role that nobody plays is true, and hides no near miss.
pub spec fn explains(
  standing: Standing,
  role: Role,
  roles: [Role],
  players: [Int?],
  window: [Placed],
) -> Bool {
  is_true = match standing {
    :near_miss(number, missing) => 0 <= number < window.size
      and not players.has(some(number))
      and lacks_only(window[number], missing, role.conditions(window[number]))
    :busy(number, other) => 0 <= number < window.size
      and judge(role.conditions(window[number]), window[number]) is :met
      and any i, it in roles {
        it == other and i < players.size and players[i] == some(number)
      }
    :vacant => every number, placed in window {
      if players.has(some(number)) { judge(role.conditions(placed), placed) is not :met }
    }
    :filled(_) => false
  }

  // If any figure that has no role is one condition short, the latest of them is shown.
  is_true and every number, placed in window {
    if not players.has(some(number)) and lacks_one(placed, role.conditions(placed)) {
      standing is :near_miss(shown, _) and shown >= number
    }
  }
}

// The latest throw is looked at first, since that's the one that the player is wondering about.
fn why_vacant(role: Role, roles: [Role], players: [Int?], window: [Placed]) -> Standing {
  claim explains(result, role, roles, players, window)

  for number, placed in reverse window {
    if not players.has(some(number))
        and judge(role.conditions(placed), placed) is :near_miss(missing) {
      return :near_miss(number, missing)
    }
  }

  for number, placed in reverse window {
    if players.find(some(number)) is some(other)
        and judge(role.conditions(placed), placed) is :met {
      return :busy(number, roles[other])
    }
  }

  :vacant
}

pub fn Standing.player(self) -> Int? {
  if self is :filled(number) { number } else { none }
}

pub type Stars = Int where 0 <= it <= 3

pub fn stars(filled: Size, roles: Size, figures: Size) -> Stars {
  claim (result >= 1) == (filled >= roles - filled)
  claim (result >= 2) == (filled == roles)
  claim (result == 3) == (filled == roles and figures == filled)

  if filled == roles {
    return if figures == roles { 3 } else { 2 }
  }

  if filled * 2 >= roles { 1 } else { 0 }
}
