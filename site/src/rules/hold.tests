import ../physics/motion { ticks_per_second }
import ./room { Furniture, Prop, Solid, glass_right }

pub type Across = Int where 0 <= it <= 900
pub type Down = Int where 0 <= it <= 600

pub fn steadied(grip: Part, facing: Facing, ticks: Int = 3 * ticks_per_second) -> Hold {
  var held = Hold(waiting(facing), grip)
  for _ in 0..ticks { held.tick() }
  held
}

pub fn landing(held: Hold, target: Point, solids: [Solid]) -> Figure {
  var thrown = held.throw_at(target)
  while not thrown.is_at_rest() { thrown.tick(solids) }
  thrown.figure
}

test "a mannequin hangs below the hand, by any limb" {
  held = steadied(each(Part.all), :left)
  expect (held.grip_point() - hand).length() < 1.0
  expect held.figure.center_of_mass().y > hand.y
}

test "a throw follows the arc that was shown, through its target" {
  held = steadied(each(Part.all), :left)
  target = each(point(400.0, 300.0), point(720.0, 150.0))
  var thrown = held.throw_at(target)
  for _ in 0..(held.arc_to(target).seconds_to_target / tick_seconds).round().to_int_clamped() {
    thrown.tick([])
  }

  expect (thrown.figure.center_of_mass() - target).length() < 6.0
}

test "any throw, however hasty, comes to rest in the shop and not inside anything" (
  grip: Part,
  facing: Facing,
  patience: u8,
  x: Across,
  y: Down,
  kind: Furniture,
) {
  solids = room.solids([Prop { kind, x: 600 }], [])
  landed = landing(steadied(grip, facing, ticks: patience), point(F64(x), F64(y)), solids)
  expect 0.0 < landed.position.x < glass_right and landed.position.y < floor_y
  expect not room.contacts(landed.limbs(), solids, 1.0).is_empty()
  expect room.contacts(landed.limbs(), solids, -2.0).is_empty()
}

test "every part of a waiting mannequin can be grabbed somewhere along it" {
  (part, standing) = (each(Part.all), waiting(:left))
  rod = standing.limb(part).rod
  expect [0.5, 0.9].any(along => standing.part_at(rod.from.mix(rod.to, along), 0.0) == part)
}
