// The marks around the selected crab, each of which makes a move.
import ../board { Move }
import ../danger { danger_after }
import ../session
import ../words
import ./geometry { center }

pub view Targets() {
  board = session.game.board

  // Thefts are listed first. They go on top, so that a press on a victim never pivots the thief.
  for move in session.moves.reversed() key "{move.crab} {words.order(board, move)}" {
    next = board.after(move) else panic("a move on offer was refused")
    mover = next.crabs[move.crab]
    match move.step {
      :scuttle(leading, _) => {
        <Target
          move={move}
          transform="translate({center(mover.cell).text()}) rotate({30 + 60 * mover.sideways(leading)})"
        >
          <circle class="reach" r="34"/>
          <circle class="mark" r="19"/>
          <path class="chevrons" d="M-7 0 0-7 7 0M-7 8 0 1 7 8"/>
        </Target>
      }
      :pivot(facing) => {
        <Target
          move={move}
          transform="translate({center(mover.cell).text()}) rotate({60 * facing})"
        >
          <ellipse class="reach" cy="-72" rx="20" ry="28"/>
          <path class="mark" d="M0-86 11-71H4.5V-58H-4.5V-71H-11Z"/>
        </Target>
      }
      :steal(victim) => {
        <Target move={move} transform="translate({center(board.crabs[victim].cell).text()})">
          <circle class="reach" r="46"/>
          <circle class="lasso" r="48"/>
          <rect class="mark prize" x="-30" y="35" width="60" height="22" rx="11"/>
          <text y="51">"Steal!"</text>
        </Target>
      }
      :split | :drop(_) => {}
    }
  }
}

view Target(move: Move, children: view(), ...g) {
  live danger = danger_after(session.game, move)

  <g
    class="target"
    class.hinted={session.hint == :move(move)}
    class.risky={@danger is not none}
    aria-description={@danger.map(found => words.caution(session.game.board, move, found))}
    role="button"
    tabindex="0"
    aria-label={words.order(session.game.board, move)}
    on.click={session.press(move, @danger is not none, event)}
    on.pointerup={if session.tapped == move { event.stop_propagation() }}
    on.keydown.enter={if not event.repeat { session.take_step(move.step) }}
    on.keydown.space.prevent={if not event.repeat { session.take_step(move.step) }}
    on.pointerenter={session.preview(move)}
    on.pointerleave={session.preview(none)}
    on.focus={session.preview(move)}
    on.blur={session.preview(none)}
    ...
  >
    children()
  </g>
}
