import ./helpers { board_with, crab_at }
import ./hex

fn rest(edit game: Game, turns: Int) {
  for _ in 0..turns { expect game.play(:rest) }
}

test "the pool loses a ring every three rounds" {
  wet = [1, 3, 4, 6, 7, 9, 10, 12, 13].map(
    round => hex.cells.count(cell => tide.is_wet(cell, :finish, round))
  )
  expect wet == [37, 37, 19, 19, 7, 7, 1, 1, 0]
}

test "in a bout to the bell, the pool loses a ring after rounds 2 and 4, and no more" {
  wet = List.filled_by(12, i => hex.cells.count(cell => tide.is_wet(cell, :bell, i + 1)))
  expect wet == [37, 37, 19, 19, 7, 7, 7, 7, 7, 7, 7, 7]
}

test "shrinking and regrowing follow the tide of the bout's own kind" {
  (kind, round, total): (Kind, Round, Int) =
    each((:finish, 3, 9), (:bell, 3, 8), (:finish, 10, 6), (:bell, 10, 10))
  board = board_with([crab_at(0, 1, left: 5), crab_at(0, 3, left: 4)], [crab_at(0, -1, left: 3)])
  var game = Game(board, round: round, kind: kind)
  expect game.play(:move(Move(0, :split))) and game.play(:rest)
  expect game.board.total(:coral) == total
}

test "a turn is two moves, and only by the side whose turn it is" {
  var game = Game(board_with([crab_at(0, 2, left: 3)], [crab_at(0, -2, left: 3)]))
  expect not game.play(:move(Move(3, :split)))
  expect game.play(:move(Move(0, :split)))
  expect (game.turn, game.moves_left) == (:coral, 1)
  expect not game.play(:move(Move(0, :split)))
  expect game.play(:move(Move(0, :pivot(2))))
  expect (game.turn, game.moves_left, game.round) == (:indigo, 2, 1)
  rest(edit game, 1)
  expect (game.turn, game.round) == (:coral, 2)
}

test "halves regrow in the water as their own side ends an even round" {
  var game = Game(board_with([crab_at(0, 0, left: 5)], [crab_at(0, -1, left: 3)]))
  expect game.play(:move(Move(0, :split)))
  var totals = List<Int>()
  for _ in 0..8 {
    rest(edit game, 1)
    totals.push(game.board.total(:coral))
  }

  expect totals == [5, 5, 7, 7, 7, 7, 9, 9]
}

test "a side that stays on the sand withers away, and loses" {
  var game =
    Game(board_with([crab_at(0, 3, left: 2, right: 1)], [crab_at(0, 0, left: 1)]), round: 4)
  rest(edit game, 2)
  expect game.board.total(:coral) == 1 and game.winner() is none
  rest(edit game, 1)
  expect game.winner() == :indigo
  expect not game.play(:rest) and game.moves().is_empty()
}

test "taking the last anemone wins before the sun can wither it" {
  var game = Game(board_with([crab_at(2, 0, left: 1)], [crab_at(0, 0, left: 1)]), round: 13)
  expect game.play(:move(Move(0, :scuttle(:left, 1))))
  expect game.play(:move(Move(0, :steal(3))))
  expect game.winner() == :coral
}
