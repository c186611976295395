import ./bout { Fear }
import ./crab { Crab }
import ./game { Game, Play }
import ./helpers { board_with, crab_at, last_turn }
import ./opponent

fn told(before: Game, play: Play) -> List<Text> {
  report(Entry { before, play, after: before.after(play) else panic("refused") })
}

test "a theft is told with its reason" {
  rivals = [crab_at(1, 0, left: 2, right: 5), crab_at(1, -1, left: 4)]
  game = Game(board_with([crab_at(0, 0, right: 3), crab_at(2, -1, left: 1)], rivals))
  expect told(game, :move(Move(0, :steal(3)))) == ["Pip steals Jab’s 2 with a bigger 3."]
  expect order(game.board, Move(1, :steal(4))) == "Steal Baron’s 4 past an empty right claw"
  expect told(game, :move(Move(0, :steal(4))))
    == ["Pip steals Baron’s 4 from behind.", "Baron is empty-clawed, and burrows away."]
}

test "a turn's last move is told with what the tide did" {
  board = board_with([crab_at(0, 0, right: 5), crab_at(0, 3, left: 3)], [crab_at(0, -2, left: 1)])
  game = Game(board, round: 4).after(:move(Move(1, :pivot(1)))) else panic("refused")
  expect told(game, :move(Move(0, :split)))
    == ["Pip splits 5 into 2 + 3.", "Pip regrows 2 in the water.", "Duchess loses 1 to the sun."]
}

test "a portrait counts rows from the top, and cells from the left" {
  board = board_with([crab_at(1, -3, facing: 2, right: 5)], [])
  expect portrait(board, 0) == "Pip, row 1 cell 2, facing southeast, left claw 0, right claw 5"
}

test "the forecast names the last round before each ebb" {
  expect [1, 3, 4, 11, 12, 13].map(round => forecast(:finish, round)) == [
    "The tide ebbs after round 3",
    "The tide ebbs after this round",
    "The tide ebbs after round 6",
    "The tide ebbs after round 12",
    "The tide ebbs after this round",
    "The pool has dried up",
  ]
}

test "in a bout to the bell, the forecast names the two ebbs and then the bell" {
  expect [1, 2, 3, 4, 5, 12].map(round => forecast(:bell, round)) == [
    "The tide ebbs after round 2",
    "The tide ebbs after this round",
    "The tide ebbs after round 4",
    "The tide ebbs after this round",
    "The bell rings after round 12",
    "The bell rings after round 12",
  ]
}

test "in a bout to the bell, guidance follows that tide, and never says that the middle dries" {
  board = board_with([crab_at(0, 3, left: 3), crab_at(0, 1, left: 3)], [])
  expect guidance(Game(board, round: 2, kind: :bell), 0) == "Pip’s cell dries out after this round."
  expect guidance(Game(board, round: 3, kind: :bell), 0).starts_with("Pip is on dry sand")
  expect guidance(Game(board, round: each(1..13), kind: :bell), 1).starts_with("Circles scuttle")
}

test "guidance warns of the tide before it costs anything" {
  board = board_with([crab_at(0, 3, left: 3)], [])
  expect guidance(Game(board, round: 2), 0).starts_with("Circles scuttle Pip")
  expect guidance(Game(board, round: 3), 0) == "Pip’s cell dries out after this round."
  expect guidance(Game(board, round: 4), 0).starts_with("Pip is on dry sand")
}

test "a second thought names the crab that stayed whole, and the thief that it feared" {
  before = Game(board_with([crab_at(0, 3, left: 4)], [crab_at(-2, 3, right: 3)]))
  feared = opponent.split_weakness(before, [:move(Move(0, :split))]).map(Fear.of)
  lines = report(Entry { before, play: :rest, after: before.left_by(:coral), feared })
  expect lines[0] == "Pip thinks better of a split, since Jab could take a half."
}

test "the summary gives a theft to its thief, even when that ended the turn" {
  var bout = Bout(:lesson(:teamwork))
  expect bout.play(:move(Move(0, :pivot(1)))) and bout.play(:move(Move(1, :steal(3))))
  while not bout.game.is_over() { expect bout.play(:rest) }

  // Duchess's 5 is a ring out, and so withers in rounds 10 to 14.
  expect summary(bout, :indigo)
    == "Coral was left empty-clawed in round 14. Coral made 1 theft, and Indigo made no thefts."
}

test "each step of a plan names the sizes of that moment" {
  // The sun takes 1 from each anemone after the first move, which is the last of its turn.
  board = board_with([crab_at(-3, 2, left: 5, right: 4)], [crab_at(0, 2, right: 3)])
  start = Game(board, round: 7).after(:move(Move(0, :pivot(3)))) else panic("refused")
  [plan] = planner.raids(start, 0, planner.longest_plan) else panic("there's one rival")
  expect itinerary(start, plan) == "Scuttle 2 east → Drop the right 3 → Steal with the left claw"
  expect loot(plan.victim, plan.theft) == "Jab’s 2 past an empty left claw"
}

test "a warning says why its prize isn't the size that's on the crab" {
  board = board_with([crab_at(0, 3, left: 3, right: 2)], [crab_at(-1, 3, right: 4)])
  warned =
    [3, 4].map(round => warning(board, planner.threats(Game(board, round: round), :coral)[0]))
  expect warned == [
    "Jab could steal Pip’s 3 with a bigger 4",
    "Jab could steal Pip’s 2 with a bigger 4, once the sun shrinks Pip’s 3",
  ]
}

test "a split's warning blames the tide only for what the tide does, on either move of a turn" {
  board = board_with([crab_at(0, 3, left: 4), crab_at(0, -3, left: 5)], [crab_at(-2, 3, right: 4)])
  (round, expected) = each(
    (1, "Jab could steal Pip’s 2 with a bigger 4"),
    (2, "Jab could steal Pip’s 3 with a bigger 4, once Pip’s 2 regrows"),
    (4, "Jab could steal Pip’s 1 with a bigger 4, once the sun shrinks Pip’s 2"),
  )
  var game = Game(board, round: round)
  if each(false, true) { expect game.play(:move(Move(1, :pivot(1)))) }
  found = danger.danger_after(game, Move(0, :split)) else panic("it isn't red")
  expect caution(game.board, Move(0, :split), found) == expected
}

test "the bell is told after the tide, and not if a side was emptied first" {
  coral = [crab_at(0, 1, left: 3)]
  expect told(last_turn(coral, [crab_at(0, -2, left: 2)]), :rest)
    == ["Indigo ends its turn.", "Jab loses 1 to the sun.", "The bell rings."]
  expect told(last_turn(coral, [crab_at(0, -2, left: 1)]), :rest).last()
    == "Jab is empty-clawed, and burrows away."
}

test "an ending gives the winner's total first, and says what settled a level count" {
  (indigo, expected): (List<Crab>, Str) = each(
    ([crab_at(0, -1, left: 5)], "Indigo wins at the bell, 5 to 4"),
    ([crab_at(0, -1, left: 3)], "Coral wins at the bell, 4 to 3"),
    ([crab_at(0, -1, left: 4)], "Coral wins at the bell, 4 to 4, since Indigo had the last move"),
    (
      [crab_at(0, -1, left: 2), crab_at(1, -1, left: 2)],
      "Indigo wins at the bell, 4 to 4, with more crabs",
    ),
    ([crab_at(0, -2, left: 1)], "Indigo was left empty-clawed in round 12"),
  )
  end = last_turn([crab_at(0, 1, left: 4)], indigo).left_by(:indigo)
  expect ending(end, end.winner() else panic("it isn't over")) == expected
}
