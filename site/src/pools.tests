import random

test "however it's played, a bout is over by round 17" (pool: Pool, seed: u32) {
  var game = pool.opening(), dice = random.new(seed)
  expect game.board.total(:coral) == 15 and game.board.total(:indigo) == 15
  while not game.is_over() {
    moves = game.moves()
    expect game.play(:move(moves[dice.below(moves.size)]))
    expect game.round <= 17
  }
}
