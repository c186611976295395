import ./helpers { board_with, crab_at, last_turn, melee }
import ./hex

fn rest(edit game: Game, turns: Int) {
  for _ in 0..turns { expect game.play(:rest) }
}

test "the pool loses a ring every three rounds" {
  wet = [1, 3, 4, 6, 7, 9, 10, 12, 13].map(
    round => hex.cells.count(cell => tide.is_wet(cell, :finish, round))
  )
  expect wet == [37, 37, 19, 19, 7, 7, 1, 1, 0]
}

test "in a bout to the bell, the pool loses a ring after rounds 2 and 4, and no more" {
  wet = List.filled_by(12, i => hex.cells.count(cell => tide.is_wet(cell, :bell, i + 1)))
  expect wet == [37, 37, 19, 19, 7, 7, 7, 7, 7, 7, 7, 7]
}

test "shrinking and regrowing follow the tide of the bout's own kind" {
  (kind, round, total): (Kind, Round, Int) =
    each((:finish, 3, 9), (:bell, 3, 8), (:finish, 10, 6), (:bell, 10, 10))
  board = board_with([crab_at(0, 1, left: 5), crab_at(0, 3, left: 4)], [crab_at(0, -1, left: 3)])
  var game = Game(board, round: round, kind: kind)
  expect game.play(:move(Move(0, :split))) and game.play(:rest)
  expect game.board.total(:coral) == total
}

test "a turn is two moves, and only by the side whose turn it is" {
  var game = Game(board_with([crab_at(0, 2, left: 3)], [crab_at(0, -2, left: 3)]))
  expect not game.play(:move(Move(3, :split)))
  expect game.play(:move(Move(0, :split)))
  expect (game.turn, game.moves_left) == (:coral, 1)
  expect not game.play(:move(Move(0, :split)))
  expect game.play(:move(Move(0, :pivot(2))))
  expect (game.turn, game.moves_left, game.round) == (:indigo, 2, 1)
  rest(edit game, 1)
  expect (game.turn, game.round) == (:coral, 2)
}

test "halves regrow in the water as their own side ends an even round" {
  var game = Game(board_with([crab_at(0, 0, left: 5)], [crab_at(0, -1, left: 3)]))
  expect game.play(:move(Move(0, :split)))
  var totals = List<Int>()
  for _ in 0..8 {
    rest(edit game, 1)
    totals.push(game.board.total(:coral))
  }

  expect totals == [5, 5, 7, 7, 7, 7, 9, 9]
}

test "a side that stays on the sand withers away, and loses" {
  var game =
    Game(board_with([crab_at(0, 3, left: 2, right: 1)], [crab_at(0, 0, left: 1)]), round: 4)
  rest(edit game, 2)
  expect game.board.total(:coral) == 1 and game.winner() is none
  rest(edit game, 1)
  expect game.winner() == :indigo
  expect not game.play(:rest) and game.moves().is_empty()
}

test "taking the last anemone wins before the sun can wither it" {
  var game = Game(board_with([crab_at(2, 0, left: 1)], [crab_at(0, 0, left: 1)]), round: 13)
  expect game.play(:move(Move(0, :scuttle(:left, 1))))
  expect game.play(:move(Move(0, :steal(3))))
  expect game.winner() == :coral
}

test "the bell rings as indigo's turn in round 12 ends, and then nobody can play" {
  board = board_with([crab_at(0, 1, left: 3)], [crab_at(0, -1, left: 4)])
  var game = Game(board, round: 11, kind: :bell)
  rest(edit game, 3)
  expect game.play(:move(Move(3, :pivot(1)))) and game.winner() is none
  expect game.play(each(Play.rest, :move(Move(3, :pivot(2)))))
  expect (game.has_bell_rung, game.round, game.winner()) == (true, 12, :indigo)
  expect not game.play(:rest) and game.moves().is_empty()
}

test "a bout to the finish goes on after round 12" {
  board = board_with([crab_at(0, 1, left: 3)], [crab_at(0, -1, left: 4)])
  var game = Game(board, round: 12)
  rest(edit game, 2)
  expect (game.has_bell_rung, game.round, game.winner()) == (false, 13, none)
}

test "the count goes by total size, then by crabs left, and then to coral" {
  (coral, indigo, winner): ((Int, Int), (Int, Int), Side) = each(
    ((5, 0), (2, 2), :coral),
    ((2, 2), (5, 0), :indigo),
    ((2, 2), (4, 0), :coral),
    ((4, 0), (2, 2), :indigo),
    ((1, 3), (2, 2), :coral),
  )
  var game = last_turn(
    [crab_at(0, 1, left: coral.0), crab_at(-1, 1, left: coral.1)],
    [crab_at(0, -1, left: indigo.0), crab_at(1, -1, left: indigo.1)],
  )
  rest(edit game, 1)
  expect game.winner() == winner
}

test "the tide acts on the last turn before the count" {
  var regrowing = last_turn([crab_at(0, 1, left: 5)], [crab_at(0, -1, left: 4)])
  expect regrowing.play(:move(Move(3, :split))) and regrowing.play(:rest)
  expect regrowing.winner() == :indigo

  var shrinking = last_turn([crab_at(0, 1, left: 4)], [crab_at(0, -2, left: 5)])
  rest(edit shrinking, 1)
  expect shrinking.winner() == :coral
}

test "a side that's emptied in the last turn loses with no bell" {
  var withering = last_turn([crab_at(0, 1, left: 1)], [crab_at(0, -2, left: 1, right: 1)])
  rest(edit withering, 1)
  expect (withering.has_bell_rung, withering.round, withering.winner()) == (false, 12, :coral)

  var robbing = last_turn([crab_at(0, 0, left: 5)], [crab_at(2, 0, left: 1)])
  expect robbing.play(:move(Move(3, :scuttle(:left, 1))))
    and robbing.play(:move(Move(3, :steal(0))))
  expect (robbing.has_bell_rung, robbing.winner()) == (false, :indigo)
}

test "the board at the bell is the one that ending every turn leads to, in round 12 alone" (
  seed: u32,
) {
  for (kind, round) in [(Kind.bell, 11), (:bell, 12), (:finish, 12)] {
    start = melee(seed, round, kind: kind)
    for move in start.moves() {
      var game = copy start
      expect game.play(:move(move))
      while not game.is_over() { rest(edit game, 1) }
      is_counted = (kind, round) == (:bell, 12) and Side.all.all(side => game.board.total(side) > 0)
      expect start.board_at_bell(move) == if is_counted { some(game.board) } else { none }
    }
  }
}

test "there's no board at the bell if either side would be emptied first" {
  (coral, indigo, is_counted) = each((2, 2, true), (1, 2, false), (2, 1, false))
  board = board_with([crab_at(0, 2, left: coral)], [crab_at(0, -2, left: indigo)])
  end = Game(board, round: 12, kind: :bell).board_at_bell(Move(0, :pivot(1)))
  expect (end is not none) == is_counted
}
