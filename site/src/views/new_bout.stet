// Choosing a rival, a side, a pool and a kind of bout.
import widgets/dialog
import ../board { Side }
import ../kind { Kind }
import ../opponent { Level }
import ../pools { Pool }
import ../session
import ../words
import ./shore { Shore }

pub view NewBout(on.close) {
  // With no level, the rival is a friend.
  var level: Level? = if session.bout.setup is :friend(_) {
    none
  } else {
    session.bout.setup.level() else Level.hatchling
  }

  var side: Side = session.current_bout.side
  var pool: Pool = session.bout.setup.pool() else Pool.narrows
  var kind: Kind = session.current_bout.game.kind

  fn begin() {
    session.start(
      if @level is some(level) { :computer(@pool, level) } else { :friend(@pool) },
      kind: @kind,
      side: @side,
    )
    on.close()
  }

  <dialog.Dialog class="new-bout" aria-label="Start a new bout" on.close={on.close()}>
    <form on.submit={begin()}>
      <h2>"A new bout"</h2>
      <fieldset class="rivals">
        <legend>"Against"</legend>
        for choice in Level.all {
          <label>
            <input
              type="radio"
              name="rival"
              checked={@level == choice}
              on.change={@level = choice}
            />
            <span><b>{choice.title}</b><small>{choice.manner}</small></span>
          </label>
        }
        <label>
          <input type="radio" name="rival" checked={@level is none} on.change={@level = none}/>
          <span><b>"A friend"</b><small>"Takes turns on this screen"</small></span>
        </label>
      </fieldset>
      if @level is not none {
        <fieldset class="sides">
          <legend>"You play"</legend>
          for choice in Side.all {
            <label>
              <input type="radio" name="side" checked={@side == choice} on.change={@side = choice}/>
              <span><b>{words.side_choice(choice)}</b></span>
            </label>
          }
        </fieldset>
      }
      <fieldset class="pools">
        <legend>"In"</legend>
        for choice in Pool.all {
          <label>
            <input
              class="sr-only"
              type="radio"
              name="pool"
              checked={@pool == choice}
              on.change={@pool = choice}
            />
            <svg viewBox="-390 -360 780 720" aria-hidden="true">
              <Shore kind={@kind} round={1} rocks={choice.opening().board.rocks}/>
            </svg>
            <small>{choice.title}</small>
          </label>
        }
      </fieldset>
      <fieldset class="kinds">
        <legend>"Fought"</legend>
        for choice in Kind.all {
          <label>
            <input type="radio" name="kind" checked={@kind == choice} on.change={@kind = choice}/>
            <span><b>{choice.title}</b><small>{choice.manner}</small></span>
          </label>
        }
      </fieldset>
      if session.current_bout.is_unfinished() {
        <p class="replaces">
          "This replaces your unfinished bout, in round {session.current_bout.game.round}"
        </p>
      }
      <footer>
        <button type="button" on.click={on.close()}>"Cancel"</button>
        <button class="primary">
          if session.current_bout.is_unfinished() { "Abandon and start" } else { "Start" }
        </button>
      </footer>
    </form>
  </dialog.Dialog>
}
