// A mannequin that dangles from the dresser's hand. The limb that it hangs by decides which way up
// it flies, and so most of how it lands.
import ../physics/dynamics { leverage }
import ../physics/linear { Column, across, add_scaled, down, freedoms, rigid_freedoms, zeros }
import ../physics/motion { tick_seconds }
import ../physics/solver { Constraint }
import ./arc { Arc }
import ./body { Part, Posture }
import ./figure { Facing, Figure, total_mass }
import ./flight { Flight }
import ./geometry { Point, point }
import ./room { floor_y }

// Where the dresser holds a mannequin up.
pub const hand = point(125.0, 225.0)

// The share of a throw's push that goes through the held limb alone, so that the rest trails it.
const yank = 0.04

const relaxed = Posture.of([
  (:near_upper_arm, 15.0), (:near_forearm, 55.0), (:far_upper_arm, -20.0), (:far_forearm, 40.0),
  (:near_thigh, 65.0), (:near_shin, 48.0), (:far_thigh, 42.0), (:far_shin, 20.0), (:chest, -20.0),
])

// The next mannequin, as it waits in the stockroom. Its limbs are spread so each is easy to grab.
pub fn waiting(facing: Facing) -> Figure {
  posture = Posture.of([
    (:near_upper_arm, 10.0), (:near_forearm, 55.0), (:far_upper_arm, 60.0), (:far_forearm, 75.0),
    (:near_thigh, 24.0), (:near_shin, 20.0), (:near_foot, 4.0),
    (:far_thigh, -10.0), (:far_shin, 12.0), (:far_foot, -22.0),
  ])
  Figure { position: point(135.0, floor_y - 86.0), facing, posture }
}

pub type Hold { pub readonly figure: Figure, pub readonly grip: Part, speeds: Column = zeros }

pub fn Hold.new(figure: Figure, grip: Part) -> Hold { Hold { figure, grip } }

pub fn Hold.grip_point(self) -> Point { @figure.limb(@grip).rod.middle() }

pub fn Hold.tick(edit self) {
  @speeds =
    motion.next(@figure, @speeds, :loose(0.06, @figure.posture), [room.floor], grip: @pull()).speeds

  // The dresser steadies the swing, so that a patient throw can be repeated.
  for edit speed in @speeds { speed *= 1.0 - 7.0 * tick_seconds }
  flight.carry(edit @figure, @speeds)
  flight.flex(edit @figure, @speeds)
}

// Draws the held limb toward the dresser's hand. It goes up round the front of the mannequin, since
// an arm that's lifted from behind jams at the shoulder.
fn Hold.pull(self) -> List<Constraint> {
  (limbs, at) = (@figure.limbs(), @grip_point())
  way = hand - at + point(@figure.facing.sign * 0.45 * (at.y - hand.y), 0.0)
  velocity = way.normalize_or_zero() * min(way.length() * 12.0, 500.0)
  [point(1.0, 0.0), point(0.0, 1.0)].map(axis => Constraint {
    direction: leverage(limbs, @grip, at, axis),
    target: velocity.dot(axis),
    effect: :holds,
  })
}

pub fn Hold.arc_to(self, target: Point) -> Arc {
  Arc(@figure.center_of_mass(), arc.within_window(target))
}

pub fn Hold.throw_at(self, target: Point) -> Flight {
  velocity = @arc_to(target).velocity
  var speeds = @speeds
  add_scaled(edit speeds, @flailing(velocity), yank)

  // A hand or a foot would crack like a whip, too fast to simulate without straying from the arc.
  for edit speed in speeds[rigid_freedoms..] { speed = speed.clamp(-9.0, 9.0) }

  shortfall = velocity - dynamics.velocity(@figure, speeds)
  speeds[across] += shortfall.x
  speeds[down] += shortfall.y
  Flight(@figure, speeds, @flying_posture())
}

// How the limbs would flail if the whole throw went through the held one. Much of the tumble that
// it would also cause is taken out, so that a mannequin lands roughly the way up that it hung.
fn Hold.flailing(self, velocity: Point) -> Column {
  limbs = @figure.limbs()
  masses = dynamics.masses(limbs)
  push = leverage(limbs, @grip, @grip_point(), velocity * total_mass)
  var speeds = masses.inverse(freedoms).times(push)
  add_scaled(edit speeds, masses.inverse(rigid_freedoms).times(push), -0.55)
  speeds
}

// The limb that was held stays mostly stretched out, and the others relax.
fn Hold.flying_posture(self) -> Posture {
  var posture = relaxed
  @grip.for_each_link(link => if link.bone is not :chest | :head {
    posture.bend_to(link, 0.7 * @figure.posture.bend(link) + 0.3 * relaxed.bend(link))
  })

  posture
}
