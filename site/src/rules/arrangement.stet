// Where a window's furniture stands.
import ./displays { Display }
import ./geometry { Point, point }
import ./room { Furniture, Prop, floor_y, left_edge, right_edge }

const middle = 550

// The pieces keep their order, since the physics meets them in it.
pub type Arrangement { pub readonly props: List<Prop> }
  claim is_sound(@props)

// Every piece is behind the glass and there only once, and none overlaps another, unless one is the
// moon and the other isn't the ladder.
pub spec fn is_sound(props: [Prop]) -> Bool {
  every i, a in props {
    220 <= a.x - a.kind.left and a.x + a.kind.right <= 880 and every j, b in props {
      i == j
        or (a.kind != b.kind
          and (a.x + a.kind.right <= b.x - b.kind.left
            or b.x + b.kind.right <= a.x - a.kind.left
            or (a.kind == :moon and b.kind != :ladder)
            or (b.kind == :moon and a.kind != :ladder)))
    }
  }
}

pub fn leftmost(kind: Furniture) -> Int { left_edge + kind.left }
pub fn rightmost(kind: Furniture) -> Int { right_edge - kind.right }

// Where a piece stops, if it's slid toward `x`.
pub fn within_glass(kind: Furniture, x: Int) -> Prop {
  Prop { kind, x: x.clamp(leftmost(kind), rightmost(kind)) }
}

table may_overlap(one: Furniture, other: Furniture) -> Bool {
  :moon   | :ladder => false
  :ladder | :moon   => false
  :moon   | _       => true
  _       | :moon   => true
  _       | _       => false
}

fn are_apart(a: Prop, b: Prop) -> Bool {
  a.x + a.kind.right <= b.x - b.kind.left or b.x + b.kind.right <= a.x - a.kind.left
}

// Whether the piece could stand there, among the pieces of other kinds.
pub fn Arrangement.has_room(self, prop: Prop) -> Bool {
  claim is_sound(@props + [prop]) == (result and not @has(prop.kind))

  leftmost(prop.kind) <= prop.x <= rightmost(prop.kind) and @props.all(other => {
    other.kind == prop.kind or may_overlap(prop.kind, other.kind) or are_apart(prop, other)
  })
}

pub fn Arrangement.has(self, kind: Furniture) -> Bool { @props.any(prop => prop.kind == kind) }

pub fn Arrangement.usual(display: Display) -> Arrangement { Arrangement { props: display.props() } }

// Gives none if the pieces break a rule.
pub fn Arrangement.of(props: [Prop]) -> Arrangement? {
  claim (result is not none) == is_sound(props)
  claim if result is some(made) { identical(made.props, props) }

  var made = Arrangement { props: [] }
  for prop in props {
    if made.has(prop.kind) or not made.has_room(prop) { return none }
    made.props.push(prop)
  }

  made
}

// Returns false if the piece is there already, or there's no room for it.
pub fn Arrangement.add(edit self, kind: Furniture) -> Bool {
  spec before = old @props
  claim result == any x: Int { is_sound(before + [Prop { kind, x }]) }
  claim if not result { identical(self, old self) }

  // It takes the free place that's nearest 550, and the left one of two.
  claim if result {
    taken = @props[before.size].x
    @props == before + [Prop { kind, x: taken }] and every x: Int {
      if is_sound(before + [Prop { kind, x }]) { is_no_further(taken, x) }
    }
  }

  if @has(kind) { return false }
  x = @free_place(kind) else return false
  @props.push(Prop { kind, x })
  true
}

fn Arrangement.free_place(self, kind: Furniture) -> Int? {
  claim if result is some(x) { @has_room(Prop { kind, x }) }
  claim every x: Int {
    if @has_room(Prop { kind, x }) { result is some(taken) and is_no_further(taken, x) }
  }

  for distance in 0..=right_edge - middle {
    invariant every x: Int {
      if @has_room(Prop { kind, x }) { (x - middle).abs() >= distance }
    }

    if @has_room(Prop { kind, x: middle - distance }) { return middle - distance }
    if @has_room(Prop { kind, x: middle + distance }) { return middle + distance }
  }

  none
}

// `a` is nearer to 550 than `b` is, or as near and no further right.
spec fn is_no_further(a: Int, b: Int) -> Bool {
  (a - 550).abs() < (b - 550).abs() or ((a - 550).abs() == (b - 550).abs() and a <= b)
}

// Lets a piece go at a new place. Returns false if it doesn't fit there, and so has gone back.
pub fn Arrangement.slide(edit self, moved: Prop) -> Bool {
  spec wanted = (old @props).map(prop => if prop.kind == moved.kind { moved } else { prop })
  claim result == (old @has(moved.kind) and is_sound(wanted))
  claim if result { @props == wanted } else { identical(self, old self) }

  index = @props.find_where(prop => prop.kind == moved.kind) else return false
  if not @has_room(moved) { return false }
  @props[index] = moved
  true
}

pub fn Arrangement.remove(edit self, kind: Furniture) {
  claim @props == (old @props).filter(prop => prop.kind != kind)

  @props.retain(prop => prop.kind != kind)
}

// The piece that a press takes hold of. Legs count too, and it's generous, for fingers.
pub fn Arrangement.piece_at(self, at: Point) -> Prop? {
  nearest = try @props.min_by(prop => distance_to(prop, at))
  if distance_to(nearest, at) <= 20.0 { nearest } else { none }
}

// How far a point is from the box around a piece.
fn distance_to(prop: Prop, at: Point) -> F64 {
  rods = geometry.bounds(prop.kind.rods())
  bottom = if prop.kind == :moon { rods.to.y } else { 0.0 }
  corner = point(F64(prop.x - prop.kind.left), floor_y + rods.from.y)
  opposite = point(F64(prop.x + prop.kind.right), floor_y + bottom)
  (at - at.max(corner).min(opposite)).length()
}
