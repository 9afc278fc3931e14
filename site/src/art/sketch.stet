// Small pictures of a pose.
import ../rules/geometry
import ../rules/measures { Placed }
import ../rules/poses { Pose }
import ../rules/room { Prop, floor_y }
import ../rules/sketches { middle }
import ./furniture { Piece }
import ./mannequin { Mannequin }

pub view Sketch(pose: Pose, outfit: Int, ...svg) {
  live sketch = sketches.of(pose)

  <svg viewBox="{middle - 115} {floor_y - 215.0} 230 230" aria-hidden="true" ...>
    <path d="M{middle - 115} {floor_y}h230v15h-230Z" fill="#d9c7a2"/>
    for prop in @sketch.props key prop.kind { <Piece prop={prop}/> }
    <g opacity="0.4">
      for i, friend in @sketch.friends key i { <Mannequin figure={friend} outfit={5}/> }
    </g>
    <Mannequin figure={@sketch.figure} outfit={outfit}/>
  </svg>
}

// One figure of a real window, as it landed, with the others faded.
pub view Portrait(props: [Prop], window: [Placed], number: Int, ...svg) {
  live box = geometry.bounds(window[number].figure.limbs().map(limb => limb.rod))
  live size = max(@box.to.x - @box.from.x, @box.to.y - @box.from.y) + 60.0
  live left = @box.middle().x - @size / 2.0
  live top = min(@box.middle().y + @size / 2.0, floor_y + 15.0) - @size

  <svg viewBox="{@left} {@top} {@size} {@size}" aria-hidden="true" ...>
    <rect x={@left} y={floor_y} width={@size} height="15" fill="#d9c7a2"/>
    for prop in props key prop.kind { <Piece prop={prop}/> }
    <g opacity="0.3">
      for i, other in window if i != number key i {
        <Mannequin figure={other.figure} outfit={other.name.outfit()}/>
      }
    </g>
    <Mannequin figure={window[number].figure} outfit={window[number].name.outfit()}/>
  </svg>
}
