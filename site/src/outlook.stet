// How the opponent sizes up a position. Scores are in hundredths of an anemone's unit of size.
import ./board { CrabId, Side, side_of }
import ./claws { Anemone, Claws }
import ./game { Game }
import ./kind { bell_round }
import ./planner
import ./tide

const victory = 10_000
const victory_at_the_bell = 5_000
const per_size = 100
const per_size_to_regrow = 50
const per_crab = 300
const per_free_claw = 70
const per_ring_out = 30
const per_anemone_drying = 100

// The bell counts only size, so all else about a crab fades over this many turns before it.
const fading_turns = 6

// How far ahead a side is, leaving aside what could be stolen next.
pub fn standing(game: Game, side: Side) -> Int {
  winner = game.winner() else return lead(game, side)
  sign = if winner == side { 1 } else { -1 }

  // The margin counts, so that a side plays on when the result is sure.
  if game.has_bell_rung { return sign * victory_at_the_bell + lead(game, side) }

  // The round counts, so that a win is taken at once and a loss is put off.
  sign * (victory - per_size * game.round)
}

// The most standing that a side could lose to one raid, once its turn has ended.
pub fn risk(game: Game, side: Side) -> Int {
  var worst = 0
  for raid in planner.threats(game, side) {
    robbed = game.after_all(raid.moves().map(move => :move(move))) else panic("a raid was refused")
    worst = max(worst, standing(game, side) - standing(robbed, side))
  }

  worst
}

fn lead(game: Game, side: Side) -> Int { strength(game, side) - strength(game, side.rival()) }

fn strength(game: Game, side: Side) -> Int { side.crab_ids().sum(id => worth(game, id)) }

fn worth(game: Game, id: CrabId) -> Int {
  member = game.board.crabs[id]
  if member.is_out() { return 0 }

  is_wet = tide.is_wet(member.cell, game.kind, game.round)
  readiness = if member.claws.are_full() { 0 } else { per_free_claw }
  footing = per_crab + readiness - per_ring_out * member.cell.ring()
  if game.kind == :finish {
    return footing + held_worth(member.claws, max(0, (tide.dry_round + 1 - game.round) / 2), is_wet)
  }

  turns = turns_before_bell(game, side_of(id))
  if turns == 0 { return per_size * member.claws.total() }
  footing * min(turns, fading_turns) / fading_turns
    + held_worth(member.claws, turns.ceil_div(2), is_wet)
}

// How many turns a side has still to end, in a bout to the bell.
fn turns_before_bell(game: Game, side: Side) -> Int {
  has_played = game.has_bell_rung or (side == :coral and game.turn == :indigo)
  bell_round - game.round + if has_played { 0 } else { 1 }
}

fn held_worth(claws: Claws, growing_rounds_left: Int, is_wet: Bool) -> Int {
  anemone_worth(claws.left, growing_rounds_left, is_wet)
    + anemone_worth(claws.right, growing_rounds_left, is_wet)
}

fn anemone_worth(held: Anemone?, growing_rounds_left: Int, is_wet: Bool) -> Int {
  anemone = held else return 0
  growth = min(anemone.full_size - anemone.size, growing_rounds_left)
  per_size * anemone.size
    + per_size_to_regrow * growth
    - if is_wet { 0 } else { per_anemone_drying }
}
