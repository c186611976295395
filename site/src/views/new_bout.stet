// Choosing a rival, a side, a pool and a kind of bout.
import widgets/dialog
import ../board { Side }
import ../kind { Kind }
import ../opponent { Level }
import ../pools { Pool }
import ../session
import ../words
import ./shore { Shore }

pub view NewBout(on.close) {
  // The rival and the pool start as they are on the page. A lesson has neither, and gets the
  // Hatchling and the Narrows. With no level, the rival is a friend.
  var pool: Pool = session.bout.setup.pool() else Pool.narrows
  var level: Level? = match session.bout.setup {
    :lesson(_) => Level.hatchling
    else => session.bout.setup.level()
  }

  // The kind and the side are kept through the lessons, which are all to the finish and as coral.
  // So these two come from the bout that's waiting, if there is one.
  var kind: Kind = session.bout_to_replace.setup.kind()
  var side: Side = session.bout_to_replace.setup.side()

  fn begin() {
    session.start(
      if @level is some(level) {
        :computer(@pool, @kind, level, @side)
      } else {
        :friend(@pool, @kind)
      }
    )
    on.close()
  }

  <dialog.Dialog class="new-bout" aria-label="Start a new bout" on.close={on.close()}>
    <form on.submit={begin()}>
      <h2>"A new bout"</h2>
      <fieldset class="rivals">
        <legend>"Against"</legend>
        for choice in Level.all {
          <label>
            <input
              type="radio"
              name="rival"
              checked={@level == choice}
              on.change={@level = choice}
            />
            <span><b>{choice.title}</b><small>{choice.manner}</small></span>
          </label>
        }
        <label>
          <input type="radio" name="rival" checked={@level is none} on.change={@level = none}/>
          <span><b>"A friend"</b><small>"Takes turns on this screen"</small></span>
        </label>
      </fieldset>
      if @level is not none {
        <fieldset class="sides">
          <legend>"You play"</legend>
          for choice in Side.all {
            <label>
              <input type="radio" name="side" checked={@side == choice} on.change={@side = choice}/>
              <span><b>{words.side_choice(choice)}</b></span>
            </label>
          }
        </fieldset>
      }
      <fieldset class="pools">
        <legend>"In"</legend>
        for choice in Pool.all {
          <label>
            <input
              class="sr-only"
              type="radio"
              name="pool"
              checked={@pool == choice}
              on.change={@pool = choice}
            />
            <svg viewBox="-390 -360 780 720" aria-hidden="true">
              <Shore kind={@kind} round={1} rocks={choice.opening(@kind).board.rocks}/>
            </svg>
            <small>{choice.title}</small>
          </label>
        }
      </fieldset>
      <fieldset class="kinds">
        <legend>"Fought"</legend>
        for choice in Kind.all {
          <label>
            <input type="radio" name="kind" checked={@kind == choice} on.change={@kind = choice}/>
            <span><b>{choice.title}</b><small>{choice.manner}</small></span>
          </label>
        }
      </fieldset>
      if session.bout_to_replace.is_unfinished() {
        <p class="replaces">
          "This replaces your unfinished bout, in round {session.bout_to_replace.game.round}"
        </p>
      }
      <footer>
        <button type="button" on.click={on.close()}>"Cancel"</button>
        <button class="primary">
          if session.bout_to_replace.is_unfinished() { "Abandon and start" } else { "Start" }
        </button>
      </footer>
    </form>
  </dialog.Dialog>
}
