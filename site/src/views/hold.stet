// Keeps a plan's button where it was pressed for a turn's first move, ready for the second.
import page { Rect }
import ../board { CrabId }
import ../game { Game, moves_per_turn }
import ../planner { Raid }
import ../session

// Lengths are in pixels. `place` counts the rows above the plan's, and `gap` goes above the list.
pub data Hold {
  game: Game,
  parties: (CrabId, CrabId),
  controls_height: F64,
  row_height: F64,
  place: Int? = none,
  gap: F64 = 0.0,
}

var latest: Hold? = none

// A hold is for one position.
live current: Hold? = if @latest?.game == session.game { @latest } else { none }

task let_go {
  run while @current is none

  @latest = none
}

// There's none while another crab's plans are listed.
pub live listed: Hold? = if @current?.parties.0 == session.selected { @current } else { none }

pub fn row_id(plan: Raid) -> HtmlName { "plan-{plan.victim}" }

pub fn least_height(plan: Raid) -> F64 {
  if @current is some(hold) and hold.parties == plan.parties() { hold.row_height } else { 0.0 }
}

// The selected crab's plans, in the order of their rows.
pub fn rows() -> List<Raid> {
  var plans = session.plans
  if @listed is some(hold) and hold.place is some(place) {
    at = plans.find_where(plan => plan.parties() == hold.parties) else panic("the plan has gone")
    plans.insert(place, plans.remove(at))
  }

  plans
}

pub action follow(plan: Raid) {
  restart if running

  if session.game.moves_left < moves_per_turn or plan.approach.is_empty() {
    return session.follow(plan)
  }

  (controls, row) = (box("controls"), box(row_id(plan)))
  session.follow(plan)
  hold = Hold {
    game: session.game,
    parties: plan.parties(),
    controls_height: controls.height,
    row_height: row.height,
  }

  // The browser shows nothing until the row is back. Rows that no longer fit above it go below.
  @latest = hold
  await next_draw()
  tops =
    session.plans.filter(other => other.victim <= plan.victim).map(other => box(row_id(other)).y)
  place = tops[1..].count(top => top <= row.y)
  @latest = Hold { ..hold, place, gap: row.y - tops[place] }
}

fn box(id: Str) -> Rect {
  page.rect(page.id_selector(id)) else panic("{id} isn't drawn")
}

// These get no shorter in a hold, since a page that's scrolled to its foot would then slide down.
pub view Controls(children: view()) {
  <div id="controls" style.min-height="{@current?.controls_height else 0.0}px">children()</div>
}
