// Finds the impulses that keep a mannequin out of the furniture and within its joints' limits. It
// corrects one constraint at a time, over and over, until they nearly agree.
import ./linear { Column, Matrix, add_scaled, dot }

const passes = 14
const friction = 0.9

// What a constraint may do. One that rubs is as strong as the push just before it allows.
pub type Effect = pushes | rubs | holds

// Asks that the speed along `direction` be `target`, or at least that if it only pushes.
pub data Constraint { direction: Column, target: F64 = 0.0, effect: Effect }

// Changes `speeds` to suit the constraints, and returns the impulse that each one gave.
pub fn solve(edit speeds: Column, inverse_masses: Matrix, constraints: [Constraint]) -> List<F64> {
  responses = constraints.map(it => inverse_masses.times(it.direction))
  mobilities = List.filled_by(constraints.size, i => dot(constraints[i].direction, responses[i]))
  var impulses = List.filled(constraints.size, 0.0)
  for _ in 0..passes {
    for i, constraint in constraints {
      wanted = impulses[i] + (constraint.target - dot(constraint.direction, speeds)) / mobilities[i]
      allowed = match constraint.effect {
        :pushes => max(wanted, 0.0)
        :rubs => wanted.clamp(-friction * impulses[i - 1], friction * impulses[i - 1])
        :holds => wanted
      }

      add_scaled(edit speeds, responses[i], allowed - impulses[i])
      impulses[i] = allowed
    }
  }

  impulses
}
