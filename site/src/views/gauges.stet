// The parts of the page that say how the bout stands.
import ../board { Side }
import ../bout { Bout, Entry }
import ../kind { Kind }
import ../tide
import ../words

// Each bar is a round, and is as tall as the pool is wide.
pub view TideGauge(kind: Kind, round: Int) {
  <div class="tide">
    <div class="chart">
      <strong>"Round {round}"</strong>
      <svg viewBox="0 0 120 28" aria-hidden="true">
        for bar in 1..tide.dry_round {
          height = 7 * (tide.waterline(kind, bar) + 1)
          <rect
            class.past={bar < round}
            class.now={bar == round}
            x={10 * bar - 8}
            y={28 - height}
            width="8"
            height={height}
            rx="2.5"
          />
        }
      </svg>
    </div>
    <small>{words.forecast(kind, round)}</small>
    if words.bell_reminder(kind, round) is some(reminder) { <small>{reminder}</small> }
  </div>
}

pub view Score(bout: Bout) {
  <section class="score">
    <h2>"Total size held"</h2>
    <div class="tug">
      for side in Side.all {
        total = bout.game.board.total(side)
        <p class="side-{side.name}" style.flex-grow={total}>
          <b>"{total}"</b>
          <span>{player(bout, side)}</span>
        </p>
      }
    </div>
  </section>
}

fn player(bout: Bout, side: Side) -> Text {
  level = bout.setup.level() else return words.team(side)
  if side == bout.setup.side() { "You" } else { level.title }
}

// The newest play comes first.
pub view Commentary(kind: Kind, history: [Entry]) {
  <section class="commentary">
    <h2>"Blow by blow"</h2>
    if history.is_empty() { <p>{words.opening_call(kind)}</p> }
    <ol aria-live="polite">
      for i, entry in reverse history key i {
        <li class="side-{entry.before.turn.name}">{words.report(entry).join(" ")}</li>
      }
    </ol>
  </section>
}
