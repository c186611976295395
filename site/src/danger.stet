// What a side stands to lose, to the sun or to a thief, if it ends its turn now or after one move.
import ./board { CrabId, Move, Step, crab_ids, side_of }
import ./game { Game }
import ./planner { Raid, fits_in_turn, raids_in_turn, threats }
import ./reach { can_be_robbed, theft_after }
import ./tide { is_withering_away }

pub type Danger = sun(CrabId) | theft(Raid)

// The crabs that would lose their last anemone to the sun if the turn ended now.
pub fn withering(game: Game) -> List<CrabId> {
  claim every id: CrabId {
    result.has(id)
      == (game.allows(:rest)
        and side_of(id) == game.turn
        and is_withering_away(game.board.crabs[id], game.kind, game.round))
  }

  end = game.left_by(game.turn)
  game.turn.crab_ids()
    .filter(id => end.board.crabs[id].is_out() and not game.board.crabs[id].is_out())
}

// The worst that could come of a move if its side made no other: the sun, or else a theft from the
// crab that moves, or else a theft from a teammate who would have been safe.
pub fn danger_after(game: Game, move: Move) -> Danger? {
  claim match result {
    some(:sun(id)) => id == move.crab and withers(game, move)
    some(:theft(raid)) => not withers(game, move) and is_chief_victim(game, move, raid.victim)
    none => not withers(game, move) and every id: CrabId { not endangers(game, move, id) }
  }

  // The raid can be played, and no one thief could reach a bigger prize on such a victim.
  claim if result is some(:theft(raid)) and game.after(:move(move)) is some(moved) {
    fits_in_turn(moved.left_by(game.turn), raid) and every victim: CrabId {
      if is_chief_victim(game, move, victim) {
        loses_at_most(moved.left_by(game.turn), victim, raid.theft.prize.size)
      }
    }
  }

  // A crab that's safe if the turn ends now is still safe after any move that isn't red.
  claim if result is none and game.after(:move(move)) is some(moved) {
    every id in game.turn.crab_ids() {
      if is_safe(game.left_by(game.turn), id) { is_safe(moved.left_by(game.turn), id) }
    }
  }

  // No theft can follow the last turn.
  claim if game.is_last_turn() { result is not some(:theft(_)) }

  end = (try game.after(:move(move))).left_by(game.turn)
  rested = game.left_by(game.turn)
  proof only_the_mover_withers(game, move, end, rested)
  if end.board.crabs[move.crab].is_out() { return :sun(move.crab) }
  if end.is_over() { return none }

  raids = raids_in_turn(end)
  if biggest(raids, [move.crab]) is some(raid) { return :theft(raid) }

  already = threats(rested, game.turn)
  safe = crab_ids.filter(id => not already.any(raid => raid.victim == id))
  prove every id: CrabId { safe.has(id) == not can_be_robbed(rested, id) }
  :theft(try biggest(raids, safe))
}

fn biggest(raids: [Raid], victims: [CrabId]) -> Raid? {
  claim if result is some(raid) {
    raids.has(raid) and victims.has(raid.victim) and every other in raids {
      not victims.has(other.victim) or other.theft.prize.size <= raid.theft.prize.size
    }
  } else {
    every other in raids { not victims.has(other.victim) }
  }

  raids.filter(raid => victims.has(raid.victim)).max_by(raid => raid.theft.prize.size)
}

// The move leaves its crab to wither away, and doesn't win the bout first.
spec fn withers(game: Game, move: Move) -> Bool {
  opaque
  game.allows(:move(move))
    and game.board.after(move) is some(moved)
    and is_withering_away(moved.crabs[move.crab], game.kind, game.round)
    and moved.total(game.turn.rival()) > 0
}

// Some turn of the rival's could rob this crab after the move. A teammate only counts if it would
// have been safe without it.
spec fn endangers(game: Game, move: Move, victim: CrabId) -> Bool {
  game.after(:move(move)) is some(moved)
    and can_be_robbed(moved.left_by(game.turn), victim)
    and (victim == move.crab or not can_be_robbed(game.left_by(game.turn), victim))
}

// The crab that moves comes before its teammates.
spec fn is_chief_victim(game: Game, move: Move, victim: CrabId) -> Bool {
  endangers(game, move, victim) and (victim == move.crab or not endangers(game, move, move.crab))
}

spec fn loses_at_most(end: Game, victim: CrabId, size: Int) -> Bool {
  every thief in end.turn.crab_ids() {
    every approach: List<Step> {
      if approach.size < 2 and theft_after(end, thief, approach, victim) is some(haul) {
        haul.prize.size <= size
      }
    }
  }
}

spec fn is_safe(end: Game, id: CrabId) -> Bool {
  not end.board.crabs[id].is_out() and not can_be_robbed(end, id)
}

// A move changes nothing about what the sun does to a teammate, unless it wins the bout first.
proof fn only_the_mover_withers(game: Game, move: Move, end: Game, rested: Game) {
  require game.left_by(game.turn) == rested
  require game.after(:move(move)) is some(moved) and moved.left_by(game.turn) == end
  claim end.board.crabs[move.crab].is_out() == withers(game, move)
  claim every id in game.turn.crab_ids() {
    if id != move.crab and end.board.crabs[id].is_out() { rested.board.crabs[id].is_out() }
  }

  claim end.is_over() or (end.moves_left == 2 and end.turn != game.turn)

  // Saying what the tide did after the move keeps the proof quick.
  if game.board.after(move) is some(moved) {
    prove if moved.total(game.turn.rival()) > 0 {
      board.is_weathered(moved, game.turn, game.kind, game.round, end.board)
    } else {
      end.board == moved
    }
  }
}
