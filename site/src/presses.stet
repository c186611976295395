// Whether a press on a control makes its play. The controls differ on purpose:
//
//   Control            A finger on a red move   The rest of a double press
//   Mark, Split, Drop  takes two taps           is dropped at the start of a turn
//   End turn           (it's never red)         is dropped at the start of a turn
//   Plan's button      takes one tap            is always dropped
//
// Stet also drops the rest of a double press if another control has taken the first one's place.
import ./board { Move }
import ./game { moves_per_turn }
import ./planner { Raid }
import ./session
import ./views/hold

// Two taps that are closer than this many milliseconds are a double tap.
const double_tap_time = 500.0

var last_plan_press: F64? = none

// A click or a tap on a mark, Split or Drop. A finger can't hover to see why a move is red, so its
// first tap only shows that. Once the move is made, its mark leaves that spot or its button is
// disabled, so a double press can't make it again in that turn.
pub fn on_move(move: Move, click: PointerEvent) {
  // The second tap may well come as soon as a double click would.
  if awaits_second_tap(move) { return session.take_step(move.step) }
  if spills_into_next_turn(click) { return }
  if click.touch and session.danger_of(move) is not none { return session.tap_once(move) }
  session.take_step(move.step)
}

pub fn on_end_turn(click: PointerEvent) {
  if not spills_into_next_turn(click) { session.end_turn() }
}

// A plan's button is never drawn red and previews no move, so it has nothing to show on a first
// tap. It stays after it's pressed, and would make the plan's next move with the rest of a double
// click. A browser doesn't count taps that land a little apart, so they're timed too.
pub fn on_plan(plan: Raid, click: PointerEvent) {
  is_double_tap = click.touch
    and @last_plan_press is some(earlier)
    and click.time_stamp - earlier < double_tap_time
  if click.click_count > 1 or is_double_tap { return }
  @last_plan_press = click.time_stamp
  hold.follow(plan)
}

// Enter or Space on a mark. The focus has previewed the move, so even a red one is made at once. A
// mark isn't a real button, so it hears each repeat of a key that's held down.
pub fn on_mark_key(move: Move, key: KeyEvent) {
  if not key.repeat { session.take_step(move.step) }
}

// Whether this is the rest of a double click that has already ended a turn. Between friends, it
// would otherwise play for the other side.
fn spills_into_next_turn(click: PointerEvent) -> Bool {
  click.click_count > 1 and session.game.moves_left == moves_per_turn
}

pub fn awaits_second_tap(move: Move) -> Bool { session.tapped == move }

// A pointer that lifts anywhere in the page's `main` cancels a first tap. This hears the lift and
// not the click, since a disabled button has no click.
pub fn on_page_lift() { session.cancel_tap() }

// The lift comes before its click. So the second tap's lift is kept from `on_page_lift`, which
// would cancel the first tap just before `on_move` looked for it.
pub fn on_move_lift(move: Move, lift: PointerEvent) {
  if awaits_second_tap(move) { lift.stop_propagation() }
}
