// Keeps a plan's button where it was pressed for a turn's first move, ready for the second.
//
// That move can change all that's above the button: "New here?" goes, and other plans come, go or
// change their height. So until the position changes again, the plan's row is held. It gets no
// shorter, the rows that no longer fit above it go below it, and a gap fills the room that's left.
import page { Rect }
import ../board { CrabId }
import ../game { moves_per_turn }
import ../planner { Raid }
import ../session

// Lengths are in pixels. There's no `place` until the new rows have been measured.
data Hold { thief: CrabId, victim: CrabId, controls_height: F64, row_height: F64, place: Place? }
data Place { rows_above: Int, gap: F64 }

var held: Hold? = none

// The session calls this whenever the position changes. So a hold never outlives its plan, and
// doesn't come back if its move is undone and then made some other way.
pub fn let_go() { @held = none }

// Makes a plan's next move, and holds its row if the same button could make another in this turn.
pub action follow(plan: Raid) {
  restart if running

  if session.game.moves_left < moves_per_turn or plan.approach.is_empty() {
    return session.follow(plan)
  }

  (controls, row) = (box("controls"), box(row_id(plan)))
  session.follow(plan)
  @held = Hold {
    thief: plan.thief,
    victim: plan.victim,
    controls_height: controls.height,
    row_height: row.height,
    place: none,
  }

  // The new rows can't be measured until they're drawn, which they first are in their usual order.
  // Nobody sees that, since the browser shows nothing until this has finished.
  await next_draw()
  place = place_at(row.y, plan)
  if edit @held is some(hold) { hold.place = place }
}

// The place that brings a plan's row back to `old_top`.
fn place_at(old_top: F64, plan: Raid) -> Place {
  // Plans are listed by victim, so these are the tops of the rows down to the plan's own. With n
  // rows above it and no gap, the plan's row would start at tops[n].
  tops =
    session.plans.filter(other => other.victim <= plan.victim).map(other => box(row_id(other)).y)
  rows_above = tops.find_last_where(top => top <= old_top) else 0
  Place { rows_above, gap: old_top - tops[rows_above] }
}

fn row_id(plan: Raid) -> HtmlName { "plan-{plan.victim}" }

fn box(id: Str) -> Rect {
  page.rect(page.id_selector(id)) else panic("{id} isn't drawn")
}

// How to draw the selected crab's plans: a gap, and then the rows, each with the id that it's
// measured by.
pub data Layout { gap: F64 = 0.0, rows: List<Row> }
pub data Row { plan: Raid, id: HtmlName, least_height: F64 = 0.0 }

pub fn layout() -> Layout {
  var rows = session.plans.map(plan => Row { plan, id: row_id(plan) })
  hold = @held else return Layout { rows }

  // While another crab is selected, the hold waits for its own to be selected again.
  if hold.thief != session.selected { return Layout { rows } }

  at = rows.find_where(row => row.plan.victim == hold.victim) else panic("the plan has gone")
  rows[at].least_height = hold.row_height
  place = hold.place else return Layout { rows }
  rows.insert(place.rows_above, rows.remove(at))
  Layout { gap: place.gap, rows }
}

// These get no shorter in a hold, since a page that's scrolled to its foot would then slide down.
pub view Controls(children: view()) {
  <div id="controls" style.min-height="{@held?.controls_height else 0.0}px">children()</div>
}
