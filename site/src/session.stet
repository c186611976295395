// The bout that's on the page, and what the player is pointing at.
import ./board { CrabId, Move, Step, side_of }
import ./bout { Bout }
import ./game { Play }
import ./opponent
import ./planner { Raid }

// The computer waits this long before each move, so that a person can follow it.
const pause = 900ms

pub var bout = Bout(:computer(:narrows, :hatchling))

// A choice outlasts its turn, so that the same crab is ready when the next one comes.
var chosen: CrabId = 0
var pointed_at: Move? = none

pub live game = @bout.game
pub live can_play = @bout.awaits_person()

pub live ready_crabs =
  @game.turn.crab_ids().filter(id => @can_play and not @game.board.crabs[id].is_out())

pub live selected: CrabId? = if @ready_crabs.has(@chosen) { @chosen } else { @ready_crabs.first() }
pub live moves = @game.moves().filter(move => move.crab == @selected)
pub live previewed = @moves.first_where(move => move == @pointed_at)

task play_for_computer {
  run while @bout.awaited_level() is not none

  await sleep(pause)
  level = @bout.awaited_level() else return
  decision = opponent.decide(@game, level, u32(Random.below(1_000_000)))
  for i, next in decision.plays {
    if i > 0 { await sleep(pause) }
    play(next, feared: if i == 0 { decision.feared } else { none })
  }
}

pub fn select(id: CrabId) {
  if @ready_crabs.has(id) { @chosen = id }
}

pub fn preview(move: Move?) { @pointed_at = move }

// Has the selected crab take a step, if it can.
pub fn take_step(step: Step) {
  if @selected is some(id) { play(:move(Move(id, step))) }
}

pub fn end_turn() {
  if @can_play { play(:rest) }
}

pub fn undo() { @bout.undo() }

fn play(next: Play, feared: Raid? = none) {
  if @bout.play(next, feared: feared) { @pointed_at = none }
}
