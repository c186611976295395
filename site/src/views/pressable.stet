// Which mark or crab a press on the picture is for. Each is pressed by several parts, in different
// layers.
import ../board { CrabId, Move }
import ../presses
import ../session

// What a press is for.
pub type Aim = move(Move) | select(CrabId)

// The crab that a press would select, where the pointer is now.
pub var hovered: CrabId? = none

var began_on: Aim? = none
var ended_on: Aim? = none

// This goes round all the parts. A press that slips from one onto another is a click on neither,
// and the browser sends it here.
pub view Layers(children: view()) {
  <g
    role="presentation"
    on.click={
      if event.target_is_self and @ended_on is some(aim) and @began_on == aim { press(aim, event) }
    }
  >
    children()
  </g>
}

pub view Pressable(aim: Aim, children: view(), ...g) {
  // A second tap may be quick, and on another part than the first was, so Stet mustn't drop it.
  awaits_second_tap = aim is :move(move) and presses.awaits_second_tap(move)

  <g
    role="presentation"
    data-allow-double-press={if awaits_second_tap { "" } else { none }}
    on.click={press(aim, event)}
    on.mousedown={@began_on = aim}
    on.mouseup={@ended_on = aim}
    on.pointerup={if aim is :move(move) { presses.on_move_lift(move, event) }}
    on.pointerenter={match aim {
      :move(move) => session.preview(move)
      :select(id) => @hovered = id
    }}
    on.pointerleave={
      @hovered = none
      if aim is :move(_) { session.preview(none) }
    }
    ...
  >
    children()
  </g>
}

fn press(aim: Aim, click: PointerEvent) {
  match aim {
    :move(move) => presses.on_move(move, click)
    :select(id) => session.select(id)
  }
}
