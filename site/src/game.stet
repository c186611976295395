// Turns, rounds and winning.
import json { Json }
import ./board { Board, Move, Side, side_of }
import ./tide

pub const moves_per_turn = 2

pub type MovesLeft = Int where 1 <= it <= moves_per_turn

// To rest is to give up what's left of the turn.
pub type Play = move(Move) | rest

pub Play is Json

pub type Game {
  pub readonly board: Board,
  pub readonly round: Int,
  pub readonly turn: Side,
  pub readonly moves_left: MovesLeft = moves_per_turn,
}

pub fn Game.new(board: Board, round: Int = 1, turn: Side = :coral) -> Game {
  Game { board, round, turn }
}

// A side that's left empty-clawed loses.
pub fn Game.winner(self) -> Side? {
  claim (result is none) == (is_armed(@board, :coral) and is_armed(@board, :indigo))
  claim if result is some(side) { not is_armed(@board, side.rival()) }

  if @board.total(:coral) == 0 { return :indigo }
  if @board.total(:indigo) == 0 { return :coral }
  none
}

pub fn Game.is_over(self) -> Bool { @winner() is not none }

// Returns false, and changes nothing, if the play isn't allowed.
pub fn Game.play(edit self, play: Play) -> Bool {
  claim result or identical(self, old self)
  claim if old @is_over() { not result }
  claim if result and play is :move(move) { side_of(move.crab) == old @turn }

  // No play empties both sides at once, so there are no draws.
  claim if result { is_armed(@board, :coral) or is_armed(@board, :indigo) }

  if @is_over() { return false }
  if play is :move(move) {
    if side_of(move.crab) != @turn or not @board.apply(move) { return false }
    if @is_over() { return true }
    if @moves_left > 1 {
      @moves_left -= 1
      return true
    }
  }

  @end_turn()
  true
}

// The game as it would be after a play, or none if that isn't allowed.
pub fn Game.after(self, play: Play) -> Game? {
  var next = self
  if next.play(play) { next } else { none }
}

pub fn Game.after_all(self, plays: [Play]) -> Game? {
  var next = self
  for play in plays {
    if not next.play(play) { return none }
  }

  next
}

// The game as the other side would find it, if this side did no more.
pub fn Game.left_by(self, side: Side) -> Game {
  if @turn == side { @after(:rest) else self } else { self }
}

pub fn Game.moves(self) -> List<Move> {
  if @is_over() { return [] }
  @turn.crab_ids().flat_map(id => @board.steps(id).map(step => Move(id, step)))
}

fn Game.end_turn(edit self) {
  // Once the pool is dry, every turn costs its side something, so nobody can stall for ever.
  claim if old @round >= tide.dry_round and is_armed(old @board, old @turn) {
    @board.total(old @turn) < (old @board).total(old @turn)
  }

  @board.weather(@turn, @round)
  if @turn == :indigo and not @is_over() { @round += 1 }
  @turn = @turn.rival()
  @moves_left = moves_per_turn
}

spec fn is_armed(board: Board, side: Side) -> Bool {
  any id in side.crab_ids() {
    board.crabs[id].claws.left is not none or board.crabs[id].claws.right is not none
  }
}
