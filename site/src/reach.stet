// What it means for one crab to be able to rob another, with no search in it. The planner's claims
// are in these words. None of this is built into the page.
import ./board { Board, CrabId, Move, Step, side_of }
import ./game { Game, Play }
import ./hex { Cell }
import ./theft { Theft }
import ./crab

// The board after a scuttle, a pivot or a drop, or none if the step isn't a legal one of those.
pub spec fn stepped(start: Board, thief: CrabId, step: Step) -> Board? {
  opaque
  if step is :split | :steal(_) { none } else { start.after(Move(thief, step)) }
}

pub spec fn approached(start: Board, thief: CrabId, approach: [Step]) -> Board? {
  last = approach.last() else return start
  stepped(try approached(start, thief, approach[..approach.size - 1]), thief, last)
}

// What the thief could take at the end of an approach.
pub spec fn theft_after(start: Board, thief: CrabId, approach: [Step], victim: CrabId) -> Theft? {
  end = try approached(start, thief, approach)
  theft.attempt(end.crabs[thief], end.crabs[victim])
}

// The theft itself is one of the moves.
pub spec fn can_rob(start: Board, thief: CrabId, victim: CrabId, moves: Int) -> Bool {
  opaque
  any approach: List<Step> {
    approach.size < moves and theft_after(start, thief, approach, victim) is not none
  }
}

pub spec fn differ_only_in(thief: CrabId, a: Board, b: Board) -> Bool {
  a.rocks == b.rocks and every id: CrabId { id == thief or a.crabs[id] == b.crabs[id] }
}

// How many cells apart two are.
pub spec fn gap(a: Cell, b: Cell) -> Int {
  max(max((b.q - a.q).abs(), (b.r - a.r).abs()), (b.q - a.q + b.r - a.r).abs())
}

// An approach moves nothing but the thief, and that by two cells a step at most.
pub proof fn approach_is_short(start: Board, thief: CrabId, approach: [Step], end: Board) {
  require approached(start, thief, approach) == end
  claim differ_only_in(thief, start, end)
  claim gap(start.crabs[thief].cell, end.crabs[thief].cell) <= 2 * approach.size
  claim if start.crabs[thief].is_out() { end.crabs[thief].is_out() }

  if approach.last() is some(last)
      and approached(start, thief, approach[..approach.size - 1]) is some(before) {
    approach_is_short(start, thief, approach[..approach.size - 1], before)
  }
}

pub proof fn robbing_needs_range(start: Board, thief: CrabId, victim: CrabId, moves: Int) {
  require thief != victim, can_rob(start, thief, victim, moves)
  claim not start.crabs[thief].is_out() and not start.crabs[victim].is_out()
  claim gap(start.crabs[thief].cell, start.crabs[victim].cell) < 2 * moves

  prove every approach: List<Step> {
    if theft_after(start, thief, approach, victim) is not none {
      not start.crabs[thief].is_out()
        and not start.crabs[victim].is_out()
        and gap(start.crabs[thief].cell, start.crabs[victim].cell) <= 2 * approach.size + 1
    }
  } by {
    if approached(start, thief, approach) is some(end) {
      approach_is_short(start, thief, approach, end)
    }
  }
}

// Whether some approach of up to this many steps leaves the thief standing like this.
pub spec fn can_reach(start: Board, thief: CrabId, steps: Int, pose: crab.Crab) -> Bool {
  opaque
  any approach: List<Step> {
    approach.size <= steps
      and approached(start, thief, approach) is some(end)
      and end.crabs[thief] == pose
  }
}

// Whether the side to move could rob this crab before its turn ends, by any moves of any crabs.
pub spec fn can_be_robbed(game: Game, victim: CrabId) -> Bool {
  opaque
  is_exposed(game, victim)
    or (game.moves_left == 2 and any first: Move {
      game.after(:move(first)) is some(next) and is_exposed(next, victim)
    })
}

spec fn is_exposed(game: Game, victim: CrabId) -> Bool {
  any thief: CrabId { game.allows(:move(Move(thief, :steal(victim)))) }
}

// A thief never needs a teammate's help, so it's enough to search one crab at a time.
pub proof fn one_thief_is_enough(game: Game, victim: CrabId) {
  claim can_be_robbed(game, victim)
    == (game.allows(:rest) and side_of(victim) != game.turn and any thief: CrabId {
      side_of(thief) == game.turn and can_rob(game.board, thief, victim, game.moves_left)
    })

  prove every thief: CrabId {
    if game.allows(:move(Move(thief, :steal(victim)))) {
      theft_after(game.board, thief, [], victim) is not none
        and can_rob(game.board, thief, victim, game.moves_left)
    }
  }

  prove every first: Move {
    every thief: CrabId {
      if game.moves_left == 2
          and game.after(:move(first)) is some(next)
          and next.allows(:move(Move(thief, :steal(victim)))) {
        game.allows(:rest)
          and side_of(victim) != game.turn
          and side_of(thief) == game.turn
          and side_of(first.crab) == game.turn
          and (can_rob(game.board, thief, victim, 2) or can_rob(game.board, first.crab, victim, 2))
      }
    }
  } by {
    if game.board.after(first) is some(moved) {
      two_moves_are_a_raid(game.board, first, moved, thief, victim)
    }
  }

  prove every thief: CrabId {
    every approach: List<Step> {
      if game.allows(:rest)
          and side_of(victim) != game.turn
          and side_of(thief) == game.turn
          and approach.size < game.moves_left
          and theft_after(game.board, thief, approach, victim) is not none {
        can_be_robbed(game, victim)
      }
    }
  } by {
    a_raid_is_a_turn(game, thief, approach, victim)
  }
}

proof fn two_moves_are_a_raid(
  start: Board,
  first: Move,
  moved: Board,
  thief: CrabId,
  victim: CrabId,
) {
  require start.after(first) == moved,
    moved.allows(Move(thief, :steal(victim))),
    side_of(first.crab) == side_of(thief)
  claim can_rob(start, thief, victim, 2) or can_rob(start, first.crab, victim, 2)

  if first.step == :steal(victim) {
    prove theft_after(start, first.crab, [], victim) is not none
  } else {
    if first.crab == thief {
      // A split or another theft would have filled the claw that it needs.
      prove first.step is not :split | :steal(_)
      prove theft_after(start, thief, [first.step], victim) is not none
    } else {
      prove theft_after(start, thief, [], victim) is not none
    }
  }
}

proof fn a_raid_is_a_turn(game: Game, thief: CrabId, approach: [Step], victim: CrabId) {
  require game.allows(:rest), side_of(thief) == game.turn, side_of(victim) != game.turn
  require approach.size < game.moves_left,
    theft_after(game.board, thief, approach, victim) is not none
  claim can_be_robbed(game, victim)

  strike = Play.move(Move(thief, :steal(victim)))
  if approach.last() is some(step) {
    prove approached(game.board, thief, approach) == stepped(game.board, thief, step)
    prove game.board.after(Move(thief, step)) is some(moved)
      and moved.allows(Move(thief, :steal(victim)))
    prove game.after(:move(Move(thief, step))) is some(next) and next.allows(strike)
  } else {
    prove game.allows(strike)
  }
}
