// Flourishes that draw the eye to what has just happened.
import ../board { CrabId, crab_ids }
import ../bout { Entry }
import ../hex { Cell }
import ../theft
import ./boxer { claw_tip }
import ./geometry { Point, center }

// Where the anemone came from that a crab has just stolen or torn off.
pub fn origin_of_gain(entry: Entry, id: CrabId) -> Point? {
  :move(move) = entry.play else return none
  if move.crab != id { return none }

  crabs = entry.before.board.crabs
  match move.step {
    :split => claw_tip(crabs[id], crabs[id].claws.stronger())
    :steal(victim) => {
      haul = theft.attempt(crabs[id], crabs[victim]) else panic("an entry's theft would fail")
      claw_tip(crabs[victim], haul.from)
    }
    else => none
  }
}

pub view Effects(entry: Entry) {
  moved = entry.unweathered()

  if entry.play is :move(move) {
    <g transform="translate({center(moved.crabs[move.crab].cell).text()})">
      <circle class="splash" r="62"/>
    </g>
    if move.step is :steal(victim) {
      <Callout cell={moved.crabs[victim].cell} tone="theft" text="Snatched!"/>
    }
  }
  for id in crab_ids {
    cell = moved.crabs[id].cell
    growth = entry.growth(id)
    if growth > 0 { <Callout cell={cell} tone="growth" text="+{growth}"/> }
    if growth < 0 { <Callout cell={cell} tone="loss" text="−{-growth}"/> }
  }
}

view Callout(cell: Cell, tone: Literal, text: Str) {
  <g transform="translate({center(cell).text()})">
    <text class="callout tone-{tone}">{text}</text>
  </g>
}
