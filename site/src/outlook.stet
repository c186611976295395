// How the opponent sizes up a position. Scores are in hundredths of an anemone's unit of size.
import ./board { Side }
import ./claws { Anemone }
import ./crab { Crab }
import ./game { Game }
import ./kind { Kind }
import ./planner
import ./tide

const victory = 10_000
const per_size = 100
const per_size_to_regrow = 50
const per_crab = 300
const per_free_claw = 70
const per_ring_out = 30
const per_anemone_drying = 100

// How far ahead a side is, leaving aside what could be stolen next.
pub fn standing(game: Game, side: Side) -> Int {
  // The round counts, so that a win is taken at once and a loss is put off.
  if game.winner() is some(winner) {
    return (victory - per_size * game.round) * if winner == side { 1 } else { -1 }
  }

  strength(game, side) - strength(game, side.rival())
}

// The most standing that a side could lose to one raid, once its turn has ended.
pub fn risk(game: Game, side: Side) -> Int {
  var worst = 0
  for raid in planner.threats(game, side) {
    robbed = game.after_all(raid.moves().map(move => :move(move))) else panic("a raid was refused")
    worst = max(worst, standing(game, side) - standing(robbed, side))
  }

  worst
}

fn strength(game: Game, side: Side) -> Int {
  side.crab_ids().sum(id => worth(game.board.crabs[id], game.kind, game.round))
}

fn worth(member: Crab, kind: Kind, round: Int) -> Int {
  if member.is_out() { return 0 }

  is_wet = tide.is_wet(member.cell, kind, round)
  held = anemone_worth(member.claws.left, round, is_wet)
    + anemone_worth(member.claws.right, round, is_wet)
  readiness = if member.claws.are_full() { 0 } else { per_free_claw }
  per_crab + held + readiness - per_ring_out * member.cell.ring()
}

fn anemone_worth(held: Anemone?, round: Int, is_wet: Bool) -> Int {
  anemone = held else return 0
  growing_rounds_left = max(0, (tide.dry_round + 1 - round) / 2)
  growth = min(anemone.full_size - anemone.size, growing_rounds_left)
  per_size * anemone.size
    + per_size_to_regrow * growth
    - if is_wet { 0 } else { per_anemone_drying }
}
