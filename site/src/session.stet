// The bout that's on the page, and what the player is pointing at.
import storage
import ./board { CrabId, Move, Step }
import ./bout { Bout }
import ./danger { Danger, danger_after }
import ./game { Play }
import ./planner { Raid }
import ./saved { Saved }
import ./setup { Setup }
import ./views/hold

// The computer waits this long before each move, so that a person can follow it.
const pause = 900ms

// The bout doesn't follow changes to this, so two tabs never move each other's crabs.
live last_bout = storage.slot("bout", Saved {})

pub var bout = @last_bout.value.replayed()

// The bout to come back to after the lessons.
var set_aside = Saved {}

// The computer's pause starts afresh with each bout that's shown.
var bouts_shown = 0

// A choice outlasts its turn, so that the same crab is ready when the next one comes.
var chosen: CrabId = 0
var pointed_at: Move? = none

// A red move that a finger has tapped once. A finger can't hover, so this is how it gets a preview.
pub var tapped: Move? = none

pub var hint: Play? = none

// A raid is remembered by its thief and its victim, so that its route keeps up as they move.
var hovered_raid: (CrabId, CrabId)? = none
var pinned_raid: (CrabId, CrabId)? = none

// A new bout replaces the one on the page, or in a lesson, the one that's waiting behind it.
pub live bout_to_replace = if @bout.setup is :lesson(_) { @set_aside.replayed() } else { @bout }

pub live game = @bout.game
pub live can_play = @bout.awaits_person()

pub live ready_crabs =
  @game.turn.crab_ids().filter(id => @can_play and not @game.board.crabs[id].is_out())

pub live selected: CrabId? = if @ready_crabs.has(@chosen) { @chosen } else { @ready_crabs.first() }
pub live moves = @game.moves().filter(move => move.crab == @selected)

// Why each of those moves is red, if it is.
live dangers: Map<Move, Danger?> = Map.of(@moves, move => (move, danger_after(@game, move)))

pub live previewed = @moves.first_where(move => move == (@pointed_at else @tapped))

pub live plans: List<Raid> = if @selected is some(id) {
  planner.raids(@game, id, planner.longest_plan)
} else {
  []
}

pub live threats: List<Raid> = if @can_play { planner.threats(@game, @game.turn) } else { [] }
pub live withering: List<CrabId> = if @can_play { danger.withering(@game) } else { [] }

pub live traced =
  (@plans + @threats).first_where(raid => raid.parties() == (@hovered_raid else @pinned_raid))

// This is only for a change to the bout, since a tab that's idle may hold an older one than is
// saved.
fn save() {
  // A lesson isn't saved, so that the bout is still there to come back to.
  if @bout.setup is not :lesson(_) { @last_bout.set(Saved.of(@bout)) }
}

task play_for_computer {
  run while @bout.awaited_level() is not none
  restart on @bouts_shown

  loop {
    await sleep(pause)
    @bout.play_for_computer(u32(Random.below(1_000_000)))
    save()
    clear_marks()
  }
}

pub fn start(setup: Setup) {
  if @bout.setup is not :lesson(_) { @set_aside = Saved.of(@bout) }
  show(Bout(setup))
  save()
}

pub fn leave_lessons() { show(@set_aside.replayed()) }

fn show(take next: Bout) {
  // On a phone, the buttons that lead here are a long way below the pool.
  Window.scroll_to("stage")
  @bout = next
  @bouts_shown += 1
  @chosen = 0
  @pinned_raid = none
  clear_marks()
}

pub fn select(id: CrabId) {
  if not @ready_crabs.has(id) { return }
  @chosen = id
  stop_pointing()
}

pub fn select_next() {
  id = @selected else return
  select(@ready_crabs.first_where(other => other > id) else @ready_crabs[0])
}

pub fn ask_for_hint() {
  if not @can_play { return }
  advice = @bout.hint()
  if advice is :move(move) { @chosen = move.crab }
  @hint = advice
  stop_pointing()
}

pub fn danger_of(move: Move) -> Danger? { try @dangers.get(move) }

pub fn preview(move: Move?) { @pointed_at = move }

pub fn hover(raid: read Raid?) { @hovered_raid = raid?.parties() }

pub fn is_pinned(raid: Raid) -> Bool { @pinned_raid == raid.parties() }

pub fn toggle_pin(raid: Raid) {
  @pinned_raid = if is_pinned(raid) { none } else { raid.parties() }
}

// Makes the first move of a plan, and keeps the rest of it in view.
pub fn follow(plan: Raid) {
  @pinned_raid = if plan.approach.is_empty() { none } else { plan.parties() }
  take_step(plan.moves()[0].step)
}

pub fn tap_once(move: Move) { @tapped = move }

pub fn cancel_tap() {
  if @tapped is not none { stop_pointing() }
}

// Has the selected crab take a step, if it can.
pub fn take_step(step: Step) {
  if @selected is some(id) { play(:move(Move(id, step))) }
}

pub fn end_turn() {
  if @can_play { play(:rest) }
}

pub fn undo() {
  if not @bout.can_undo() { return }
  @bout.undo()
  save()
  clear_marks()
}

fn play(next: Play) {
  if not @bout.play_for_person(next) { return }
  save()
  clear_marks()
}

// Every change of position ends with this, since these were about the old one.
fn clear_marks() {
  @hint = none
  hold.let_go()
  stop_pointing()
}

// A control that's removed never hears the pointer or the focus leave, and a preview covers a hint.
fn stop_pointing() {
  @pointed_at = none
  @tapped = none
  @hovered_raid = none
}
