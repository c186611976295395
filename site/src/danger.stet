// What a side stands to lose, to the sun or to a thief, if it ends its turn now or after one move.
import ./board { CrabId, Move, side_of }
import ./game { Game }
import ./planner { Raid, threats }
import ./reach { can_be_robbed }
import ./tide { is_withering_away }

pub type Danger = sun(CrabId) | theft(Raid)

// The crabs that would lose their last anemone to the sun if the turn ended now.
pub fn withering(game: Game) -> List<CrabId> {
  claim every id: CrabId {
    result.has(id)
      == (game.allows(:rest)
        and side_of(id) == game.turn
        and is_withering_away(game.board.crabs[id], game.round))
  }

  end = game.left_by(game.turn)
  game.turn.crab_ids()
    .filter(id => end.board.crabs[id].is_out() and not game.board.crabs[id].is_out())
}

// The worst that could come of a move, if its side made no other.
pub fn danger_after(game: Game, move: Move) -> Danger? {
  claim match result {
    some(:sun(id)) => id == move.crab and withers(game, move)
    some(:theft(raid)) =>
      raid.victim == move.crab and exposes(game, move, move.crab) and not withers(game, move)
    none => not withers(game, move) and not exposes(game, move, move.crab)
  }

  claim if result is some(:theft(raid)) and game.after(:move(move)) is some(moved) {
    every other in threats(moved, game.turn) {
      other.victim != move.crab or other.theft.prize.size <= raid.theft.prize.size
    }
  }

  end = (try game.after(:move(move))).left_by(game.turn)
  if end.board.crabs[move.crab].is_out() { return :sun(move.crab) }

  :theft(
    try threats(end, game.turn)
      .filter(raid => raid.victim == move.crab)
      .max_by(raid => raid.theft.prize.size)
  )
}

// The move leaves its crab to wither away, and doesn't win the bout first.
spec fn withers(game: Game, move: Move) -> Bool {
  game.allows(:move(move))
    and game.board.after(move) is some(moved)
    and is_withering_away(moved.crabs[move.crab], game.round)
    and moved.total(game.turn.rival()) > 0
}

// Some turn of the rival's could rob this crab, if the move were the last of its own turn.
spec fn exposes(game: Game, move: Move, victim: CrabId) -> Bool {
  game.after(:move(move)) is some(moved) and can_be_robbed(moved.left_by(game.turn), victim)
}
