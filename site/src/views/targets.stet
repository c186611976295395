// The marks around the selected crab, each of which makes a move.
import ../board { Board, Move }
import ../presses
import ../session
import ../words
import ./geometry { center, polar }
import ./pressable { Pressable }

// A mark can be pressed from a little way off. These unseen areas all lie below the crabs and the
// marks, so that none takes a press from something that's drawn.
pub view Reaches() {
  board = session.game.board

  // Thefts are listed first. They go on top, so that a press in a victim's ring never pivots.
  for move in session.moves.reversed() key "{move.crab} {words.order(board, move)}" {
    <Pressable
      aim={:move(move)}
      class.glowing={session.hint == :move(move)}
      transform={placement(board, move)}
    >
      match move.step {
        :scuttle(_, _) => <circle class="reach" r="34"/>
        :pivot(_) => <ellipse class="reach" cy="-72" rx="20" ry="28"/>
        :steal(_) => <circle class="reach" r="50.5"/>
        :split | :drop(_) => {}
      }
    </Pressable>
  }
}

pub view Targets() {
  board = session.game.board

  // A victim's ring crosses two arrows, so it goes under them.
  in_layers = session.moves.reversed().sorted_by(move => move.step is not :steal(_))

  for move in in_layers key "{move.crab} {words.order(board, move)}" {
    match move.step {
      :scuttle(_, _) => {
        <Target move={move}>
          <circle class="mark" r="19"/>
          <path class="chevrons" d="M-7 0 0-7 7 0M-7 8 0 1 7 8"/>
        </Target>
      }
      :pivot(_) => {
        <Target move={move}><path class="mark" d="M0-86 11-71H4.5V-58H-4.5V-71H-11Z"/></Target>
      }
      :steal(victim) => {
        <Target move={move}>
          <circle class="lasso" r="48"/>

          // The label is on the victim's back, since its sizes are in front, and arrows may be on
          // any side.
          <g transform="translate({polar(60.0 * F64(board.crabs[victim].facing), -8.0).text()})">
            <rect class="mark prize" x="-27" y="-10" width="54" height="20" rx="10"/>
            <text y="5.3">"Steal!"</text>
          </g>
        </Target>
      }
      :split | :drop(_) => {}
    }
  }
}

// The transform that puts a move's mark and its reach in their place.
fn placement(board: Board, move: Move) -> Text {
  mover = (board.after(move) else panic("a move on offer was refused")).crabs[move.crab]
  (cell, angle) = match move.step {
    :scuttle(leading, _) => (mover.cell, 30 + 60 * mover.sideways(leading))
    :steal(victim) => (board.crabs[victim].cell, 0)
    else => (mover.cell, 60 * mover.facing)
  }

  "translate({center(cell).text()}) rotate({angle})"
}

view Target(move: Move, children: view()) {
  live danger = session.danger_of(move)

  <Pressable
    aim={:move(move)}
    class="target"
    class.hinted={session.hint == :move(move)}
    class.previewed={session.previewed == move}
    class.risky={@danger is not none}
    transform={placement(session.game.board, move)}
    aria-description={@danger.map(found => words.caution(session.game.board, move, found))}
    role="button"
    tabindex="0"
    aria-label={words.order(session.game.board, move)}
    on.keydown.enter={presses.on_mark_key(move, event)}
    on.keydown.space.prevent={presses.on_mark_key(move, event)}
    on.focus={session.preview(move)}
    on.blur={session.preview(none)}
  >
    children()
  </Pressable>
}
