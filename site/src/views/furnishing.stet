// The part of Sunday's card that adds, slides and removes the furniture.
import icons { Icon }
import ../art/furniture { Piece }
import ../rules/arrangement
import ../rules/room { Furniture, Prop, floor_y }
import ../state/arranging
import ../state/game

pub view Furnishing() {
  <fieldset class="furnishing" aria-label="Furniture" disabled={not game.can_arrange}>
    // The rows stay until a figure lands, so that the page doesn't jump in the middle of a throw.
    if game.window.is_empty() {
      <div class="top">
        <h3>"Furniture"</h3>
        <button class="small" on.click={arranging.restore_usual()}>"Usual furniture"</button>
      </div>
      <p id="furniture-notice" role="status" class.hint={arranging.notice.is_empty()}>
        if arranging.notice.is_empty() {
          "Drag a piece, or its slider. The arrow keys carry it, and Enter lets go."
        } else {
          {arranging.notice}
        }
      </p>
      for kind in Furniture.all {
        <PieceRow kind={kind} place={arranging.props.first_where(prop => prop.kind == kind)?.x}/>
      }
    } else {
      <p class="hint">"Furniture can be arranged only while the window is empty."</p>
    }
  </fieldset>
}

// `place` is none if the piece isn't in the window.
view PieceRow(kind: Furniture, place: Int?) {
  live top = floor_y - (if kind == :moon { 330.0 } else { 220.0 })

  <div class="piece" class.absent={place is none}>
    <svg viewBox="-105 {@top} 230 230" aria-hidden="true"><Piece prop={Prop { kind, x: 0 }}/></svg>
    <span class="noun">{kind.noun}</span>
    if place is some(x) {
      <Slider kind={kind} x={x}/>
      <span class="place">"{x}"</span>
    }
    <button
      class="icon small"
      aria-label={if place is none { "Add the {kind.noun}" } else { "Remove the {kind.noun}" }}
      on.click={if place is none { arranging.add(kind) } else { arranging.remove(kind) }}
    >
      <Icon name={if place is none { icons.plus } else { icons.x }}/>
    </button>
  </div>
}

// A slider is done with its piece when the browser reports a new value, when a pointer lifts
// without one, or when the focus leaves.
view Slider(kind: Furniture, x: Int) {
  fn finish() { arranging.let_go(:slider) }

  <input
    type="range"
    aria-label="Slide the {kind.noun}"
    min={arrangement.leftmost(kind)}
    max={arrangement.rightmost(kind)}
    value={x}
    on.input={arranging.slide(kind, value)}
    on.keydown={arranging.press_key(kind, event)}
    on.change={finish()}
    on.pointerup={finish()}
    on.blur={finish()}
  />
}
