import random
import ./helpers { crowding_move }

test "however it's played, a bout is over by round 17" (pool: Pool, seed: u32) {
  var game = pool.opening(:finish), dice = random.new(seed)
  expect game.board.total(:coral) == 15 and game.board.total(:indigo) == 15
  while not game.is_over() {
    moves = game.moves()
    expect game.play(:move(moves[dice.below(moves.size)]))
    expect game.round <= 17
  }
}

test "a bout to the bell is over within 24 turns, and only goes to the count after them all" (
  pool: Pool,
  seed: u32,
) {
  var game = pool.opening(:bell), dice = random.new(seed), turns = 0
  while not game.is_over() {
    next = game.after(:move(crowding_move(game, edit dice, tries: 8))) else panic("refused")
    if next.turn != game.turn { turns += 1 }
    game = next
    expect game.round <= 12 and turns <= 24
  }

  is_contested = game.board.total(:coral) > 0 and game.board.total(:indigo) > 0
  expect game.has_bell_rung == is_contested
  if is_contested { expect turns == 24 }
}
