// The raids that the selected crab could make, and those that its side should fear.
import icons { Icon }
import ../planner { Raid }
import ../presses
import ../session
import ../words
import ./hold { Row }

pub view Plans() {
  live layout = hold.layout()
  id = session.selected else return

  <section class="plans" tabindex="-1" style.padding-top="{@layout.gap}px">
    <h2>"{words.name(id)}’s flanks " <span>"if the rival stands still"</span></h2>
    if session.plans.is_empty() { <p>"{words.name(id)} has no quick way past any guard."</p> }
    <ul>
      for row in @layout.rows key row.plan.victim { <PlanRow row={row}/> }
    </ul>
  </section>
  if not session.withering.is_empty() or not session.threats.is_empty() { <Threats/> }
}

view PlanRow(row: Row) {
  <li
    id={row.id}
    style.min-height="{row.least_height}px"
    on.pointerenter={session.hover(row.plan)}
    on.pointerleave={session.hover(none)}
  >
    <RaidButton raid={row.plan} title={words.loot(row.plan.victim, row.plan.theft)}>
      <small>{words.itinerary(session.game, row.plan)}</small>
    </RaidButton>
    <button
      class="plain follow"
      class.now={row.plan.length() <= session.game.moves_left}
      aria-label="Next move against {words.name(row.plan.victim)}"
      on.click={presses.on_plan(row.plan, event)}
    >
      <Icon name={icons.step_forward}/>
      {row.plan.length().with_noun("move", "moves")}
    </button>
  </li>
}

view Threats() {
  <section class="threats">
    <h2>"In danger " <span>"if the turn ends now"</span></h2>
    <ul>
      for id in session.withering { <li><b class="sun">{words.sun_warning(id)}</b></li> }
      for raid in session.threats key "{raid.thief} {raid.victim}" {
        <li on.pointerenter={session.hover(raid)} on.pointerleave={session.hover(none)}>
          <RaidButton raid={raid} title={words.warning(session.game.board, raid)}/>
        </li>
      }
    </ul>
  </section>
}

// Pressing it keeps the raid's route on the pool, which is how a finger or a keyboard sees one.
view RaidButton(raid: Raid, title: Str, children: view()) {
  <button
    class="plain raid"
    aria-pressed={session.is_pinned(raid)}
    on.click={session.toggle_pin(raid)}
  >
    <b>{title}</b>
    children()
  </button>
}
