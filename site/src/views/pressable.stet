// Presses on the picture. A mark or a crab is pressed by several parts, in different layers.
import ../board { CrabId, Move }
import ../danger { danger_after }
import ../session

// What a press is for.
pub type Aim = move(Move) | select(CrabId)

// The crab that a press would select, where the pointer is now.
pub var hovered: CrabId? = none

var began_on: Aim? = none
var ended_on: Aim? = none

// This goes round all the parts. A press that slips from one onto another is a click on neither,
// and the browser sends it here.
pub view Layers(children: view()) {
  <g
    role="presentation"
    on.click={
      if event.target_is_self and @ended_on is some(aim) and @began_on == aim { press(aim, event) }
    }
  >
    children()
  </g>
}

pub view Pressable(aim: Aim, children: view(), ...g) {
  // That tap may be quick, and on another part than the first was.
  awaits_second_tap = aim is :move(move) and session.tapped == move

  <g
    role="presentation"
    data-allow-double-press={if awaits_second_tap { "" } else { none }}
    on.click={press(aim, event)}
    on.mousedown={@began_on = aim}
    on.mouseup={@ended_on = aim}
    on.pointerup={if awaits_second_tap { event.stop_propagation() }}
    on.pointerenter={match aim {
      :move(move) => session.preview(move)
      :select(id) => @hovered = id
    }}
    on.pointerleave={
      @hovered = none
      if aim is :move(_) { session.preview(none) }
    }
    ...
  >
    children()
  </g>
}

fn press(aim: Aim, click: PointerEvent) {
  match aim {
    :move(move) => session.press(move, danger_after(session.game, move) is not none, click)
    :select(id) => session.select(id)
  }
}
