// Whose turn it is, and the moves that aren't made in the picture.
import icons { Icon }
import ../board { Move, Step }
import ../claws { Claw }
import ../presses
import ../session
import ../words

pub view Status() {
  game = session.game

  <p role="status" class="turn side-{(game.winner() else game.turn).name}">
    if game.winner() is some(winner) {
      "{words.team(winner)} wins"
    } else if session.bout.setup is :lesson(_) and not session.can_play {
      "The turn is over"
    } else {
      "{words.team(game.turn)} has {game.moves_left.with_noun("move", "moves")} left"
    }
  </p>
}

pub view Orders() {
  <div class="orders" role="group" aria-label="Orders">
    <DropButton claw={:left}/>
    <StepButton step={:split}><Icon name={icons.split}/>"Split"</StepButton>
    <DropButton claw={:right}/>
    <button disabled={not session.bout.can_undo()} on.click={session.undo()}>
      <Icon name={icons.undo_2}/>"Undo"
    </button>
    <button disabled={not session.can_play} on.click={session.ask_for_hint()}>
      <Icon name={icons.lightbulb}/>"Hint"
    </button>
    <button disabled={not session.can_play} on.click={presses.on_end_turn(event)}>
      <Icon name={icons.check}/>"End turn"
    </button>
  </div>
}

// It gives the size too, since a crab that faces south has its left claw on the player's right.
view DropButton(claw: Claw) {
  <StepButton step={:drop(claw)}>
    if session.selected is some(id) and session.game.board.crabs[id].claws.are_full() {
      "Drop {claw.name} {session.game.board.crabs[id].claws.size_in(claw)}"
    } else {
      "Drop {claw.name}"
    }
  </StepButton>
}

view StepButton(step: Step, children: view()) {
  live move: Move? = session.moves.first_where(offered => offered.step == step)
  live caution = if @move is some(offered) and session.danger_of(offered) is some(found) {
    words.caution(session.game.board, offered, found)
  } else {
    none
  }

  <button
    disabled={@move is none}
    class.hinted={@move is some(offered) and session.hint == :move(offered)}
    class.risky={@caution is not none}
    aria-description={@caution}
    on.click={if @move is some(offered) { presses.on_move(offered, event) }}
    on.pointerup={if @move is some(offered) { presses.on_move_lift(offered, event) }}
    on.pointerenter={session.preview(@move)}
    on.pointerleave={session.preview(none)}
    on.focus={session.preview(@move)}
    on.blur={session.preview(none)}
  >
    children()
  </button>
}

// A line under the pool, which says what to do or what's being pointed at.
pub view Caption() {
  <p class="caption">
    if session.previewed is some(move) {
      <span>
        "{words.order(session.game.board, move)}."
        if session.danger_of(move) is some(found) {
          <strong>
            if found is :theft(_) { " Then" }
            " {words.caution(session.game.board, move, found)}."
          </strong>
        }
        if session.game.board_at_bell(move) is some(end) { " {words.totals_at_bell(end)}." }
        if presses.awaits_second_tap(move) { <b>" Tap again to do it."</b> }
      </span>
    } else if session.hint is some(:move(move)) {
      <b>"Hint for {words.name(move.crab)}: {words.order(session.game.board, move)}."</b>
    } else if session.hint is some(:rest) {
      <b>"Hint: End your turn."</b>
    } else if session.selected is some(id) {
      <span>{words.guidance(session.game, id)}</span>
    }
  </p>
}
