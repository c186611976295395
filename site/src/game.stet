// Turns, rounds and winning.
import json { Json }
import ./board { Board, CrabId, Move, Side, is_weathered, side_of }
import ./claws { Claw }
import ./kind { Kind, bell_round }
import ./tide { Round }

pub const moves_per_turn = 2

pub type MovesLeft = Int where 1 <= it <= moves_per_turn

// To rest is to give up what's left of the turn.
pub type Play = move(Move) | rest

pub Play is Json

pub type Game {
  pub readonly kind: Kind,
  pub readonly board: Board,
  pub readonly round: Round,
  pub readonly turn: Side,
  pub readonly moves_left: MovesLeft = moves_per_turn,
  pub readonly has_bell_rung: Bool = false,
}
  // A bout to the bell never goes past round 12.
  claim @kind == :finish or @round <= 12
  // The bell rings in no other bout or round, and not once a side is empty-clawed.
  claim if @has_bell_rung { @kind == :bell and @round == 12 and is_contested(@board) }

pub fn Game.new(board: Board, round: Round = 1, turn: Side = :coral, kind: Kind = :finish) -> Game {
  require kind == :finish or round <= bell_round
  claim result.moves_left == 2

  Game { kind, board, round, turn }
}

// A side that's left empty-clawed loses. If the bell rings first, the count decides.
pub fn Game.winner(self) -> Side? {
  claim (result is none) == (is_contested(@board) and not @has_bell_rung)
  claim if result is some(side) {
    if @has_bell_rung { wins_the_count(@board, side) } else { not is_armed(@board, side.rival()) }
  }

  // However a bout ends, nobody loses it to a side that holds less.
  claim if result is some(side) { @board.total(side) >= @board.total(side.rival()) }

  if @has_bell_rung { return count_winner(@board) }
  if @board.total(:coral) == 0 { return :indigo }
  if @board.total(:indigo) == 0 { return :coral }
  none
}

// Coral wins if all is level, since indigo has had the last move.
fn count_winner(board: Board) -> Side {
  coral = (board.total(:coral), board.crabs_left(:coral))
  indigo = (board.total(:indigo), board.crabs_left(:indigo))
  if indigo > coral { :indigo } else { :coral }
}

pub fn Game.is_over(self) -> Bool { @winner() is not none }

pub fn Game.is_bell_round(self) -> Bool { @kind == :bell and @round == bell_round }

// Returns false, and changes nothing, if the play isn't allowed.
pub fn Game.play(edit self, play: Play) -> Bool {
  // These three say all that a play does.
  claim result == (old self).allows(play)
  claim result or identical(self, old self)
  claim if result { is_sequel(old self, play, self) }

  // No play empties both sides at once, so there are no draws.
  claim if result { is_armed(@board, :coral) or is_armed(@board, :indigo) }

  // Bout relies on this for its limit of 17 rounds.
  claim if (old self).ends_in_time() { @ends_in_time() }

  if @is_over() { return false }
  if play is :move(move) {
    if side_of(move.crab) != @turn or not @board.apply(move) { return false }
    prove if (old self).ends_in_time() { @ends_in_time() }
    if @is_over() { return true }
    if @moves_left > 1 {
      @moves_left -= 1
      return true
    }
  }

  @end_turn()
  true
}

// When a play is legal. None is once the bout is over, and no crab moves out of turn.
pub spec fn Game.allows(self, play: Play) -> Bool {
  is_contested(@board) and not @has_bell_rung and match play {
    :move(move) => side_of(move.crab) == @turn and @board.allows(move)
    :rest => true
  }
}

// All that a legal play does. A turn ends with a rest or with its second move, unless that wins.
pub spec fn is_sequel(before: Game, play: Play, after: Game) -> Bool {
  :move(move) = play else return is_next_turn(before, before.board, after)
  moved = before.board.after(move) else return false
  if before.moves_left == 1 and is_contested(moved) { return is_next_turn(before, moved, after) }

  after.board == moved
    and after.kind == before.kind
    and after.round == before.round
    and after.turn == before.turn
    and not after.has_bell_rung
    and (after.moves_left == 1 or not is_contested(moved))
}

// The tide acts on the side that has just played, where its moves have left it. A round ends with
// indigo's turn, and if it's round 12 of a bout to the bell, the bell rings in place of a new one.
spec fn is_next_turn(before: Game, moved: Board, after: Game) -> Bool {
  ends_round = before.turn == :indigo and is_contested(after.board)
  rings = ends_round and before.kind == :bell and before.round == 12
  is_weathered(moved, before.turn, before.kind, before.round, after.board)
    and after.kind == before.kind
    and after.round == before.round + (if ends_round and not rings { 1 } else { 0 })
    and after.has_bell_rung == rings
    and after.turn != before.turn
    and after.moves_left == 2
}

// The game as it would be after a play, or none if that isn't allowed.
pub fn Game.after(self, play: Play) -> Game? {
  claim (result is not none) == @allows(play)
  claim if result is some(next) { is_sequel(self, play, next) }

  var next = self
  if next.play(play) { next } else { none }
}

pub fn Game.after_all(self, plays: [Play]) -> Game? {
  claim result == @played(plays)

  var next = self
  for at, play in plays {
    invariant next.played(plays[at..]) == @played(plays)

    next = try next.after(play)
  }

  next
}

pub spec fn Game.played(self, plays: [Play]) -> Game? {
  decreases plays.size

  first = plays.first() else return self
  (try @after(first)).played(plays[1..])
}

// The game as the other side would find it, if this side did no more.
pub fn Game.left_by(self, side: Side) -> Game {
  claim if @turn == side and @allows(:rest) {
    is_sequel(self, :rest, result)
  } else {
    result == self
  }

  if @turn == side { @after(:rest) else self } else { self }
}

// In round 12, the board that the bell would find if nobody moved after this move. It's none if a
// side would be empty-clawed first.
pub fn Game.board_at_bell(self, move: Move) -> Board? {
  if not @is_bell_round() { return none }
  end = (try @after(:move(move))).left_by(:coral).left_by(:indigo)
  if end.has_bell_rung { end.board } else { none }
}

pub fn Game.moves(self) -> List<Move> {
  claim every move in result { @allows(:move(move)) }
  claim every move: Move {
    if @allows(:move(move)) { result.has(move) }
  }

  if @is_over() { return [] }
  moves = @turn.crab_ids().flat_map(id => @board.steps(id).map(step => Move(id, step)))
  prove every id in @turn.crab_ids() {
    every step in @board.steps(id) { moves.has(Move(id, step)) }
  }

  moves
}

fn Game.end_turn(edit self) {
  proved require not @has_bell_rung
  claim is_next_turn(old self, old @board, self)
  claim if (old self).ends_in_time() { @ends_in_time() }

  // Once the pool is dry, every turn costs its side something, so nobody can stall for ever.
  claim if old @round >= tide.dry_round and is_armed(old @board, old @turn) {
    @board.total(old @turn) < (old @board).total(old @turn)
  }

  @board.weather(@turn, @kind, @round)
  if @turn == :indigo and not @is_over() {
    if @is_bell_round() { @has_bell_rung = true } else { @round += 1 }
  }

  @turn = @turn.rival()
  @moves_left = moves_per_turn
}

// It's indigo's turn in round 12 of a bout to the bell.
pub spec fn Game.is_last_turn(self) -> Bool { @kind == :bell and @round == 12 and @turn == :indigo }

// No anemone is big enough to outlast round 17, at 1 for each turn that its side has still to end.
pub spec fn Game.ends_in_time(self) -> Bool {
  @round <= 17 and every id: CrabId {
    has_played = side_of(id) == :coral and @turn == :indigo
    turns_left = 18 - @round - (if has_played { 1 } else { 0 })
    every claw: Claw { @board.crabs[id].claws.size_in(claw) <= turns_left }
  }
}

// The count again, so that the claims don't lean on Board.total or Board.crabs_left.
spec fn wins_the_count(board: Board, side: Side) -> Bool {
  (own, other) = (sizes_held(board, side), sizes_held(board, side.rival()))
  if own.sum() != other.sum() { return own.sum() > other.sum() }
  (own_crabs, other_crabs) = (own.count(size => size > 0), other.count(size => size > 0))
  if own_crabs != other_crabs { own_crabs > other_crabs } else { side == :coral }
}

spec fn sizes_held(board: Board, side: Side) -> [Int] {
  side.crab_ids().map(
    id => (board.crabs[id].claws.left?.size else 0) + (board.crabs[id].claws.right?.size else 0)
  )
}

spec fn is_contested(board: Board) -> Bool { is_armed(board, :coral) and is_armed(board, :indigo) }

spec fn is_armed(board: Board, side: Side) -> Bool {
  any id in side.crab_ids() {
    board.crabs[id].claws.left is not none or board.crabs[id].claws.right is not none
  }
}
