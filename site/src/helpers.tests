import random
import ./board { Board, CrabId, side_of }
import ./claws { Anemone, AnemoneSize, Claws, whole }
import ./crab { Crab, Facing }
import ./game { Game }
import ./hex { Cell }
import ./pools { Pool }

// A size of 0 leaves that claw empty.
pub fn crab_at(q: Int, r: Int, facing: Facing = 0, left: Int = 0, right: Int = 0) -> Crab {
  Crab { cell: Cell(q, r), facing, claws: Claws { left: sized(left), right: sized(right) } }
}

fn sized(size: Int) -> Anemone? { whole(try AnemoneSize.of(size)) }

// Any crabs that aren't listed are out. The rocks lie at the far east and west.
pub fn board_with(coral: [Crab], indigo: [Crab]) -> Board {
  var crabs = [crab_at(0, 0); 6]
  for i, member in coral { crabs[i] = member }
  for i, member in indigo { crabs[3 + i] = member }
  Board.of(crabs, [Cell(-3, 0), Cell(3, 0)]) else panic("two things share a cell")
}

// A game that's been played at random for a while, with the crabs drawn toward each other.
pub fn scuffle(seed: u32) -> Game {
  var dice = random.new(seed)
  var game = Pool.all[dice.below(Pool.all.size)].opening()
  for _ in 0..4 + dice.below(30) {
    moves = game.moves()
    tries = List.filled_by(3, _ => moves[dice.below(moves.size)])
    next = tries
      .filter_map(move => game.after(:move(move)))
      .min_by(option => option.board.crabs.sum(member => member.cell.ring()))
    if next is some(chosen) and not chosen.is_over() { game = chosen }
  }

  game
}

// This tries every move of every crab, and knows nothing of the planner.
pub fn can_be_robbed(game: Game, victim: CrabId) -> Bool {
  game.turn != side_of(victim) and game.moves().any(move => {
    move.step == :steal(victim)
      or game.after(:move(move)) is some(next) and can_be_robbed(next, victim)
  })
}
