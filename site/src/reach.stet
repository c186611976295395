// What it means for one crab to be able to rob another, with no search in it. The planner's claims
// are in these words. None of this is built into the page.
import ./board { Board, CrabId, Move, Step, side_of }
import ./game { Game, Play }
import ./hex { Cell }
import ./theft { Theft }

// The game that the thief finds after a scuttle, a pivot or a drop, or none if the step isn't a
// legal one of those. If the step ends the turn, the rival ends its own without moving.
pub spec fn stepped(start: Game, thief: CrabId, step: Step) -> Game? {
  opaque
  if step is :split | :steal(_) { return none }
  moved = try start.after(:move(Move(thief, step)))
  if moved.turn == start.turn or moved.is_over() { moved } else { moved.after(:rest) }
}

pub spec fn approached(start: Game, thief: CrabId, approach: [Step]) -> Game? {
  last = approach.last() else return start
  stepped(try approached(start, thief, approach[..approach.size - 1]), thief, last)
}

// What the thief would take, or none if the theft isn't a legal play.
pub spec fn theft_now(game: Game, thief: CrabId, victim: CrabId) -> Theft? {
  if not game.allows(:move(Move(thief, :steal(victim)))) { return none }
  theft.attempt(game.board.crabs[thief], game.board.crabs[victim])
}

// What the thief could take at the end of an approach.
pub spec fn theft_after(start: Game, thief: CrabId, approach: [Step], victim: CrabId) -> Theft? {
  theft_now(try approached(start, thief, approach), thief, victim)
}

// The theft itself is one of the moves.
pub spec fn can_rob(start: Game, thief: CrabId, victim: CrabId, moves: Int) -> Bool {
  opaque
  any approach: List<Step> {
    approach.size < moves and theft_after(start, thief, approach, victim) is not none
  }
}

// How many cells apart two are.
pub spec fn gap(a: Cell, b: Cell) -> Int {
  max(max((b.q - a.q).abs(), (b.r - a.r).abs()), (b.q - a.q + b.r - a.r).abs())
}

// The rival's turns pass within a step, so it's always the thief's move until the bout is over.
pub proof fn approach_keeps_the_turn(start: Game, thief: CrabId, approach: [Step], end: Game) {
  require approached(start, thief, approach) == end, side_of(thief) == start.turn
  claim end.turn == start.turn or end.is_over()
}

// How many moves the side to move has left, if the bout is to the bell.
pub spec fn moves_before_bell(game: Game) -> Int { game.moves_left + 2 * (12 - game.round) }

proof fn step_spends_a_move(start: Game, thief: CrabId, step: Step, end: Game) {
  require stepped(start, thief, step) == end, start.kind == :bell
  claim end.kind == :bell and not start.is_over()
  claim end.is_over() or moves_before_bell(end) == moves_before_bell(start) - 1
}

proof fn approach_spends_moves(start: Game, thief: CrabId, approach: [Step], end: Game) {
  require approached(start, thief, approach) == end, start.kind == :bell
  claim end.kind == :bell
  claim end.is_over() or moves_before_bell(end) == moves_before_bell(start) - approach.size

  if approach.last() is some(last)
      and approached(start, thief, approach[..approach.size - 1]) is some(before) {
    approach_spends_moves(start, thief, approach[..approach.size - 1], before)
    step_spends_a_move(before, thief, last, end)
  }
}

pub proof fn theft_beats_the_bell(start: Game, thief: CrabId, approach: [Step], victim: CrabId) {
  require theft_after(start, thief, approach, victim) is not none
  claim start.kind == :finish or approach.size < moves_before_bell(start)

  if start.kind == :bell and approached(start, thief, approach) is some(end) {
    approach_spends_moves(start, thief, approach, end)
  }
}

// Nothing but the thief has moved, and no crab that was out has come back.
spec fn is_within(thief: CrabId, distance: Int, start: Board, end: Board) -> Bool {
  gap(start.crabs[thief].cell, end.crabs[thief].cell) <= distance and every id: CrabId {
    (id == thief or end.crabs[id].cell == start.crabs[id].cell)
      and (end.crabs[id].is_out() or not start.crabs[id].is_out())
  }
}

proof fn step_is_short(start: Game, thief: CrabId, step: Step, end: Game) {
  require stepped(start, thief, step) == end
  claim is_within(thief, 2, start.board, end.board)

  // Taking the move and the rival's turn one at a time keeps the proof quick.
  if start.after(:move(Move(thief, step))) is some(moved) {
    prove is_within(thief, 2, start.board, moved.board)
    prove every id: CrabId { end.board.crabs[id].cell == moved.board.crabs[id].cell }
    prove is_within(thief, 0, moved.board, end.board)
  }
}

proof fn approach_is_short(start: Game, thief: CrabId, approach: [Step], end: Game) {
  require approached(start, thief, approach) == end
  claim is_within(thief, 2 * approach.size, start.board, end.board)

  if approach.last() is some(last)
      and approached(start, thief, approach[..approach.size - 1]) is some(before) {
    approach_is_short(start, thief, approach[..approach.size - 1], before)
    step_is_short(before, thief, last, end)
  }
}

pub proof fn robbing_needs_range(start: Game, thief: CrabId, victim: CrabId, moves: Int) {
  require can_rob(start, thief, victim, moves)
  claim is_near(start.board, thief, victim, 2 * moves - 1)

  prove every approach: List<Step> {
    if theft_after(start, thief, approach, victim) is not none {
      is_near(start.board, thief, victim, 2 * approach.size + 1)
    }
  } by {
    if approached(start, thief, approach) is some(end) {
      approach_is_short(start, thief, approach, end)
    }
  }
}

// They're rivals, both in play, and no farther apart than this.
pub spec fn is_near(board: Board, thief: CrabId, victim: CrabId, distance: Int) -> Bool {
  side_of(thief) != side_of(victim)
    and not board.crabs[thief].is_out()
    and not board.crabs[victim].is_out()
    and gap(board.crabs[thief].cell, board.crabs[victim].cell) <= distance
}

// Whether the side to move could rob this crab before its turn ends, by any moves of any crabs.
pub spec fn can_be_robbed(game: Game, victim: CrabId) -> Bool {
  opaque
  is_exposed(game, victim)
    or (game.moves_left == 2 and any first: Move {
      game.after(:move(first)) is some(next) and is_exposed(next, victim)
    })
}

spec fn is_exposed(game: Game, victim: CrabId) -> Bool {
  any thief: CrabId { game.allows(:move(Move(thief, :steal(victim)))) }
}

// A thief never needs a teammate's help, so it's enough to search one crab at a time.
pub proof fn one_thief_is_enough(game: Game, victim: CrabId) {
  claim can_be_robbed(game, victim)
    == any thief in game.turn.crab_ids() { can_rob(game, thief, victim, game.moves_left) }

  prove every thief: CrabId {
    if game.allows(:move(Move(thief, :steal(victim)))) {
      theft_after(game, thief, [], victim) is not none
        and can_rob(game, thief, victim, game.moves_left)
    }
  }

  prove every first: Move {
    every thief: CrabId {
      if game.moves_left == 2
          and game.after(:move(first)) is some(next)
          and next.allows(:move(Move(thief, :steal(victim)))) {
        side_of(thief) == game.turn
          and side_of(first.crab) == game.turn
          and (can_rob(game, thief, victim, 2) or can_rob(game, first.crab, victim, 2))
      }
    }
  } by {
    if game.after(:move(first)) is some(moved) {
      two_moves_are_a_raid(game, first, moved, thief, victim)
    }
  }

  prove every thief: CrabId {
    every approach: List<Step> {
      if approach.size < game.moves_left
          and theft_after(game, thief, approach, victim) is not none {
        can_be_robbed(game, victim)
      }
    }
  } by {
    a_raid_is_a_turn(game, thief, approach, victim)
  }
}

proof fn two_moves_are_a_raid(
  start: Game,
  first: Move,
  moved: Game,
  thief: CrabId,
  victim: CrabId,
) {
  require start.moves_left == 2,
    start.after(:move(first)) == moved,
    moved.allows(:move(Move(thief, :steal(victim))))
  claim can_rob(start, thief, victim, 2) or can_rob(start, first.crab, victim, 2)

  if first.step == :steal(victim) {
    prove theft_after(start, first.crab, [], victim) is not none
  } else {
    if first.crab == thief {
      // A split or another theft would have filled the claw that it needs.
      prove first.step is not :split | :steal(_)
      prove theft_after(start, thief, [first.step], victim) is not none
    } else {
      prove theft_after(start, thief, [], victim) is not none
    }
  }
}

pub proof fn a_raid_is_a_turn(game: Game, thief: CrabId, approach: [Step], victim: CrabId) {
  require approach.size < game.moves_left, theft_after(game, thief, approach, victim) is not none
  claim can_be_robbed(game, victim)

  strike = Play.move(Move(thief, :steal(victim)))
  if approach.last() is some(step) {
    prove game.after(:move(Move(thief, step))) is some(next) and next.allows(strike)
  }
}
