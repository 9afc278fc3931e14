// The shop window, its furniture and what a mannequin can bump into there.
import ./body { Part }
import ./figure { Figure, Limb }
import ./geometry { Point, Rod, point }

// The stockroom runs from 0 to `glass_left`, and the window from there to `glass_right`.
// Furniture stands at whole units, so the edges are given that way too.
pub const left_edge = 220
pub const right_edge = 880
pub const glass_left = F64(left_edge)
pub const glass_right = F64(right_edge)
pub const floor_y = 500.0

// `left` and `right` are how far a piece's solid parts reach from its place.
pub table Furniture | noun: Str | place: Str      | left: Int | right: Int {
  chair             | "chair"   | "on the chair"  | 29        | 50
  tea_table         | "table"   | "on the table"  | 46        | 46
  chaise            | "chaise"  | "on the chaise" | 87        | 110
  ladder            | "ladder"  | "on the ladder" | 66        | 49
  plinth            | "plinth"  | "on the plinth" | 36        | 36
  bath              | "bath"    | "in the bath"   | 77        | 83
  moon              | "moon"    | "on the moon"   | 63        | 69
}

pub data Prop { kind: Furniture, x: Int }

// Whether `x` is within the piece's width, edges included.
pub fn Prop.spans(self, x: F64) -> Bool {
  F64(@x) - F64(@kind.left) <= x <= F64(@x) + F64(@kind.right)
}

fn bar(x1: F64, y1: F64, x2: F64, y2: F64, radius: F64) -> Rod {
  Rod { from: point(x1, y1), to: point(x2, y2), radius }
}

// The solid parts, measured from the floor under the piece's middle. Legs and ropes are left out,
// since a limb can pass beside them.
pub fn Furniture.rods(self) -> List<Rod> {
  match self {
    :chair => [bar(-24, -41, 26, -41, 5), bar(28, -41, 46, -116, 4)]
    :tea_table => [bar(-42, -72, 42, -72, 4)]
    :chaise => [bar(-75, -30, 55, -30, 12), bar(58, -32, 98, -72, 12)]
    :ladder => [
      bar(-62, -38, -32, -38, 4),
      bar(-48, -76, -18, -76, 4),
      bar(-34, -114, -4, -114, 4),
      bar(-20, -152, 36, -152, 4),
      bar(38, -152, 46, -215, 3),
    ]
    :plinth => [bar(-28, -82, 28, -82, 8), bar(-28, -82, -28, 0, 8), bar(28, -82, 28, 0, 8)]
    :bath => [bar(-72, -56, -52, -16, 5), bar(-52, -16, 50, -16, 5), bar(50, -16, 78, -70, 5)]
    :moon => [
      bar(-58, -192, -24, -172, 5),
      bar(-24, -168, 14, -167, 9),
      bar(14, -165, 47, -188, 11),
      bar(47, -188, 59, -228, 10),
      bar(55, -228, 42, -272, 5),
    ]
  }
}

// What a solid belongs to. A figure is known by its place in the order of throwing.
pub type Owner = floor | wall | prop(Prop) | figure(number: Int, part: Part)

pub data Solid { rod: Rod, owner: Owner }

// The floor and the walls are rods too, so thick that nothing can get through them.
const thick = 500.0

pub const floor = Solid {
  rod: bar(-thick, floor_y + thick, glass_right + thick, floor_y + thick, thick),
  owner: :floor,
}

fn wall(x: F64) -> Solid {
  Solid { rod: bar(x, -10.0 * thick, x, floor_y, thick), owner: :wall }
}

pub fn solids(props: [Prop], figures: [Figure]) -> List<Solid> {
  // Every limb of every earlier figure is there, under that figure's own number.
  claim every number, earlier in figures {
    every limb in earlier.limbs() {
      any it in result {
        it.owner == :figure(number, limb.part) and identical(it.rod, limb.rod)
      }
    }
  }

  // Nothing is counted as a figure but those limbs.
  claim every it in result {
    if it.owner is :figure(number, part) {
      0 <= number < figures.size and any limb in figures[number].limbs() {
        limb.part == part and identical(limb.rod, it.rod)
      }
    }
  }

  // A piece is known by its own kind and place.
  claim every it in result {
    if it.owner is :prop(piece) { props.has(piece) }
  }

  // The stockroom's wall is out of sight, so a mannequin that's swinging doesn't start inside it.
  var all: List<Solid> = [floor, wall(-150.0 - thick), wall(glass_right + thick)]
  for prop in props {
    base = point(F64(prop.x), floor_y)
    for rod in prop.kind.rods() {
      moved = Rod { ..rod, from: rod.from + base, to: rod.to + base }
      all.push(Solid { rod: moved, owner: :prop(prop) })
    }
  }

  for number, earlier in figures {
    for limb in earlier.limbs() {
      all.push(Solid { rod: limb.rod, owner: :figure(number, limb.part) })
    }
  }

  all
}

// A hard landing may press a limb this far into a solid. It's half the thickness of a hand, so no
// limb's center line gets inside, and the way out is always the way that it came.
const deepest_cm = 4.0

// Whether none of the figure's limbs is stuck in anything.
pub fn is_clear(subject: Figure, obstacles: [Solid]) -> Bool {
  rods = subject.limbs().map(limb => limb.rod)
  whole = geometry.bounds(rods)
  obstacles.all(
    solid => not whole.might_reach(solid.rod, 0.0) or rods.all(rod => {
      not rod.might_reach(solid.rod, 0.0) or rod.gap(solid.rod) >= -deepest_cm
    })
  )
}

// A place where a part is close to a solid. `normal` points out of the solid, and `gap` is negative
// if they overlap.
pub data Contact { part: Part, owner: Owner, at: Point, normal: Point, gap: F64 }

// The limb's surface comes within `within` of the solid's at the point `at`, and `normal` is the
// way from the solid to there.
pub spec fn are_close(limb: Limb, solid: Solid, within: F64, at: Point, normal: Point) -> Bool {
  opaque

  limb.rod.might_reach(solid.rod, within) and any pair in limb.rod.near_points(solid.rod) {
    (pair.0 - pair.1).length() - limb.rod.radius - solid.rod.radius <= within
      and identical((pair.0 - pair.1).normalize(), some(normal))
      and identical(at, pair.0 - normal * limb.rod.radius)
  }
}

pub spec fn has_all(found: [Contact], limb: Limb, solid: Solid, within: F64) -> Bool {
  every at: Point, normal: Point {
    if are_close(limb, solid, within, at, normal) { has_one(found, limb, solid, at, normal) }
  }
}

spec fn has_one(found: [Contact], limb: Limb, solid: Solid, at: Point, normal: Point) -> Bool {
  any it in found {
    it.part == limb.part
      and it.owner == solid.owner
      and identical(it.at, at)
      and identical(it.normal, normal)
  }
}

pub fn contacts(limbs: [Limb], obstacles: [Solid], within: F64) -> List<Contact> {
  // No contact is made up.
  claim every it in result {
    any limb in limbs {
      any solid in obstacles {
        it.part == limb.part
          and it.owner == solid.owner
          and are_close(limb, solid, within, it.at, it.normal)
      }
    }
  }

  // No limb or solid is overlooked.
  claim every limb in limbs {
    every solid in obstacles { has_all(result, limb, solid, within) }
  }

  var found = List<Contact>()
  for limb in limbs {
    for j, solid in obstacles {
      invariant every done in obstacles[..j] { has_all(found, limb, done, within) }

      if limb.rod.might_reach(solid.rod, within) { add_contacts(edit found, limb, solid, within) }
    }
  }

  found
}

// Trying all four ends gives a limb that lies along a surface two contacts, so that it doesn't
// rock.
fn add_contacts(edit found: List<Contact>, limb: Limb, solid: Solid, within: F64) {
  proved require limb.rod.might_reach(solid.rod, within)
  claim has_all(found, limb, solid, within)
  claim found.size >= old found.size and every i, it in old found { identical(found[i], it) }
  claim every it in found[old found.size..] {
    it.part == limb.part
      and it.owner == solid.owner
      and are_close(limb, solid, within, it.at, it.normal)
  }

  (own, other) = (limb.rod, solid.rod)
  pairs = own.near_points(other)
  for i, (on_limb, on_solid) in pairs {
    // The proof goes through without this, but only by a long search.
    invariant every done in pairs[..i] {
      if (done.0 - done.1).length() - own.radius - other.radius <= within
          and (done.0 - done.1).normalize() is some(normal) {
        has_one(found, limb, solid, done.0 - normal * own.radius, normal)
      }
    }

    gap = (on_limb - on_solid).length() - own.radius - other.radius
    if gap <= within and (on_limb - on_solid).normalize() is some(normal) {
      at = on_limb - normal * own.radius
      found.push(Contact { part: limb.part, owner: solid.owner, at, normal, gap })
    }
  }
}
