import ./helpers {
  board_with, crab_at, endangered_by, ended_with, expect_comes_true, last_turn, positions,
}

fn raid_after(game: Game, move: Move) -> Raid? {
  if danger_after(game, move) is some(:theft(raid)) { raid } else { none }
}

test "a split is a danger when it thins the guard that's facing a rival" {
  game = Game(board_with([crab_at(0, 3, left: 4)], [crab_at(-2, 3, right: 3)]))
  expect raid_after(game, Move(0, :split))?.theft.prize.size == 2
  expect danger_after(game, Move(0, :scuttle(:left, 1))) is none
}

test "the sun is a danger only to a crab that it would leave with nothing" {
  coral = [crab_at(0, 3, left: 1, right: 1), crab_at(-3, 3, left: 2), crab_at(1, 1, left: 1)]
  board = board_with(coral, [crab_at(0, -3, left: 1)])
  expect withering(Game(board, round: 3)).is_empty()
  expect withering(Game(board, round: 4)) == [0]
  expect withering(Game(board, round: 4, turn: :indigo)) == [3]
  expect withering(Game(board, round: 7)) == [0, 2]
}

test "a split, a drop or a step out of the water can leave a crab to the sun" {
  coral = [crab_at(0, 3, left: 2, right: 1), crab_at(-3, 3, left: 2), crab_at(1, 1, left: 1)]
  game = Game(board_with(coral, [crab_at(0, -3, left: 5)]), round: 4)
  expect danger_after(game, Move(0, :drop(:left))) == :sun(0)
  expect danger_after(game, Move(0, :drop(:right))) is none
  expect danger_after(game, Move(1, :split)) == :sun(1)
  expect danger_after(game, Move(2, :scuttle(:right, 1))) == :sun(2)
  expect danger_after(game, Move(2, :scuttle(:left, 1))) is none
}

test "a theft doesn't save a thief from the sun with a 1, unless it wins the bout" {
  (thief, victim, strike) = (crab_at(1, 0, left: 1), crab_at(0, 0, left: 1), Move(0, :steal(3)))
  last = Game(board_with([thief], [victim]), round: 13)
  not_last = Game(board_with([thief], [victim, crab_at(0, -3, left: 5)]), round: 13)
  expect danger_after(last, strike) is none
  expect danger_after(not_last, strike) == :sun(0)
}

test "in the last turn the sun is still a danger, even to a side that would win the count" {
  indigo = [crab_at(0, -2, left: 1), crab_at(1, 0, left: 3, right: 3)]
  game = last_turn([crab_at(0, 0, right: 5)], indigo)
  expect game.left_by(:indigo).winner() == :indigo
  expect withering(game) == [3] and danger_after(game, Move(3, :pivot(1))) == :sun(3)
  expect danger_after(game, Move(4, :pivot(1))) is none
}

test "stepping out of a thief's way is a danger, unless the teammate behind was open anyway" {
  // Pip stands between Jab and Duchess's empty claw, and Baron can reach her from the other side.
  coral = [crab_at(-1, 3, facing: 1, left: 5), crab_at(0, 3, right: 2)]
  (jab, baron) = (crab_at(-2, 3, right: 3), crab_at(2, 1, facing: 2, right: 3))
  away = Move(0, :scuttle(:left, 2))
  expect raid_after(Game(board_with(coral, [jab])), away)?.parties() == (3, 1)
  expect danger_after(Game(board_with(coral, [jab, baron])), away) is none
}

test "of two thefts, the one with the bigger prize is told, though it takes a move longer" {
  // Jab could beat the 2 where he stands, or step round the back for the 5.
  board = board_with([crab_at(0, 0, left: 2, right: 5)], [crab_at(-1, 0, facing: 1, left: 3)])
  game = Game(board).after(:move(Move(0, :pivot(5)))) else panic("refused")
  expect raid_after(game, Move(0, :pivot(0)))?.theft.prize.size == 5
}

// The size of each anemone that the first theft of this turn could take from these crabs.
fn prizes(game: Game, victims: [CrabId]) -> List<Int> {
  game.moves().flat_map(move => {
    :steal(victim) = move.step else {
      next = game.after(:move(move)) else panic("refused")
      return if next.turn == game.turn { prizes(next, victims) } else { [] }
    }

    robbed = game.board.after(move) else panic("refused")
    lost = game.board.crabs[victim].claws.total() - robbed.crabs[victim].claws.total()
    if victims.has(victim) { [lost] } else { [] }
  })
}

test "a move is marked exactly when playing on shows a danger" (seed: u32) {
  set_time_limit(2m)
  for game in positions(seed) {
    for move in game.moves() {
      found = danger_after(game, move)
      end = ended_with(game, move)
      expect (found == :sun(move.crab)) == end.board.crabs[move.crab].is_out()
      if found == :sun(move.crab) { continue }

      victims = endangered_by(game, move)
      expect (found is none) == victims.is_empty()
      if victims.is_empty() { continue }

      some(:theft(raid)) = found else panic("the sun is after the wrong crab")
      chief: List<CrabId> = if victims.has(move.crab) { [move.crab] } else { victims }
      expect chief.has(raid.victim) and raid.theft.prize.size == prizes(end, chief).max()
      expect_comes_true(end, raid)
    }
  }
}
