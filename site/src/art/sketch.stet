// A small picture of a pose.
import ../rules/poses { Pose }
import ../rules/room { floor_y }
import ../rules/sketches { middle }
import ./furniture { Piece }
import ./mannequin { Mannequin }

pub view Sketch(pose: Pose, outfit: Int, ...svg) {
  live sketch = sketches.of(pose)

  <svg viewBox="{middle - 115} {floor_y - 215.0} 230 230" aria-hidden="true" ...>
    <path d="M{middle - 115} {floor_y}h230v15h-230Z" fill="#d9c7a2"/>
    for prop in @sketch.props key prop.kind { <Piece prop={prop}/> }
    <g opacity="0.4">
      for i, friend in @sketch.friends key i { <Mannequin figure={friend} number={5}/> }
    </g>
    <Mannequin figure={@sketch.figure} number={outfit}/>
  </svg>
}
