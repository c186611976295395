import ./board { crab_ids }
import ./helpers {
  board_with, crab_at, expect_comes_true, finds_theft, last_turn, melee, positions, stages,
}

test "a weaker crab goes round to the empty claw" {
  board = board_with([crab_at(-1, -1, right: 2)], [crab_at(0, 0, left: 5)])
  [raid] = raids(Game(board), 0, 4) else panic("there's one rival")
  expect raid.approach == [:scuttle(:right, 2), :pivot(2)]
  expect (raid.theft.encounter.victim_arc, raid.theft.prize.size) == (:right, 5)
  expect raids(Game(board), 0, 2).is_empty()
}

test "a crab with full claws drops the anemone that isn't facing its victim" {
  board = board_with([crab_at(-1, 0, left: 4, right: 3)], [crab_at(0, 0, left: 2)])
  expect raids(Game(board), 0, 4).map(raid => raid.moves())
    == [[Move(0, :drop(:left)), Move(0, :steal(3))]]
}

test "a warning allows for the guard withering first" {
  board = board_with([crab_at(0, 3, left: 3)], [crab_at(-1, 3, right: 3)])
  expect threats(Game(board, round: 3), :coral).is_empty()
  expect threats(Game(board, round: 4), :coral).map(raid => raid.theft.prize.size) == [2]
}

test "in every round, the dealt positions have crabs of both sides in danger, and out of it" {
  (kind, round) = each(stages)
  games = List.filled_by(30, seed => melee(u32(seed), round, kind: kind))
  for side in Side.all {
    ends = games.filter(game => game.turn == side).map(game => game.left_by(side))
    fates = ends.flat_map(
      end => side.crab_ids()
        .filter(id => not end.board.crabs[id].is_out())
        .map(id => finds_theft(end, id))
    )
    is_last_turn = (kind, round, side) == (:bell, 12, :indigo)
    expect fates.has(true) == not is_last_turn and fates.has(false)
  }
}

test "a crab is warned exactly when some turn could rob it" (seed: u32) {
  set_time_limit(2m)
  for game in positions(seed) {
    warnings = threats(game, game.turn)
    for id in game.turn.crab_ids() {
      expect warnings.any(raid => raid.victim == id) == finds_theft(game.left_by(game.turn), id)
    }
  }
}

test "every warning can come true" (seed: u32) {
  for game in positions(seed) {
    for raid in threats(game, game.turn) { expect_comes_true(game, raid) }
  }
}

data Way { victim: CrabId, moves: Int, haul: Int }

// Makes a move. If that ends the turn, the rival then ends its own without moving.
fn play_alone(edit game: Game, move: Move) {
  expect game.play(:move(move))
  if game.turn != side_of(move.crab) and not game.is_over() { expect game.play(:rest) }
}

// The quickest and then the richest way to rob each rival. This plays every scuttle, pivot and drop
// of the thief's in every game that it can reach, with none of the planner's shortcuts.
fn best_ways(start: Game, thief: CrabId, max_moves: Int) -> List<Way> {
  var ways = List<Way>(), games = Set.of([start])
  for moves in 1..=max_moves {
    var reached = Set<Game>()
    for game in games {
      for move in game.moves().filter(move => move.crab == thief and move.step != :split) {
        if move.step is :steal(victim) {
          robbed = game.board.after(move) else panic("refused")
          ways.push(Way { victim, moves, haul: robbed.crabs[thief].claws.total() })
        } else {
          var next = copy game
          play_alone(edit next, move)
          _ = reached.add(next)
        }
      }
    }

    games = reached
  }

  crab_ids.filter_map(
    id => ways.filter(way => way.victim == id).min_by(way => (way.moves, -way.haul))
  )
}

// The same positions, once it's the thief's turn.
fn positions_for(thief: CrabId, seed: u32) -> List<Game> {
  positions(seed).map(game => game.left_by(side_of(thief).rival()))
}

test "every plan can be played, and no quicker or richer one is missed" (seed: u32, thief: CrabId) {
  set_time_limit(2m)
  for game in positions_for(thief, seed) {
    best = best_ways(game, thief, longest_plan)
    for max_moves in 1..=longest_plan {
      plans = raids(game, thief, max_moves)
      expect plans.map(raid => Way { victim: raid.victim, moves: raid.length(), haul: raid.haul() })
        == best.filter(way => way.moves <= max_moves)
      for raid in plans { expect_as_drawn(game, raid) }
    }
  }
}

fn expect_as_drawn(start: Game, raid: Raid) {
  var game = copy start
  for at, step in raid.approach {
    expect game.board.crabs[raid.thief] == raid.poses[at]
    play_alone(edit game, Move(raid.thief, step))
  }

  strike = Move(raid.thief, :steal(raid.victim))
  expect game.board.crabs[raid.thief] == raid.stance() and game.moves().has(strike)
  expect game.board.after(strike)?.crabs[raid.thief].claws.get(raid.theft.into) == raid.theft.prize
}

// The page plans afresh after each move, and a tie mustn't swap the prize that it first named.
test "after a plan's first move, the plan that's listed is the rest of it" (
  seed: u32,
  thief: CrabId,
) {
  set_time_limit(2m)
  for start in positions_for(thief, seed) {
    for plan in raids(start, thief, longest_plan).filter(plan => plan.length() > 1) {
      var game = copy start
      play_alone(edit game, plan.moves()[0])
      expect raids(game, thief, longest_plan)
        .has(Raid { ..plan, approach: plan.approach[1..], poses: plan.poses[1..] })
    }
  }
}

test "a thief marks time until the sun has shrunk a guard" {
  // Jab has his back to the shore, and a 3 on each side.
  board = board_with([crab_at(0, 2, facing: 4, left: 3)], [crab_at(0, 3, left: 3, right: 3)])
  expect raids(Game(board), 0, longest_plan).is_empty()
  [raid] = raids(Game(board, round: 4), 0, longest_plan) else panic("there's one rival")
  expect (raid.length(), raid.theft.encounter.guard, raid.theft.prize.size) == (3, 2, 2)
}

test "no plan outlasts its thief, its victim or the bout" {
  // The theft is the third move, so the sun has had a turn at each side by then.
  (attack, prize, is_possible) = each((2, 2, true), (1, 2, false), (2, 1, false))
  (thief, victim) = (crab_at(-3, 1, right: attack), crab_at(2, 1, right: prize))
  game = Game(
    if each(true, false) {
      board_with([thief], [victim])
    } else {
      board_with([thief, crab_at(-3, 3, left: 5)], [victim, crab_at(3, -3, left: 5)])
    },
    round: 13,
  )
  expect raids(game, 0, longest_plan).any(raid => raid.victim == 3) == is_possible
}

test "the positions call for plans of every length, and for some that are too long to list" {
  ways = crab_ids.flat_map(thief => {
    games = positions_for(thief, 1) + positions_for(thief, 2)
    games.flat_map(game => best_ways(game, thief, longest_plan + 1))
  })

  expect Set.of(ways.map(way => way.moves)) == Set.of([1, 2, 3, 4, 5, 6])
}

test "of two raids that are as quick, the richer one is planned" {
  // A pivot would beat the 2, but a step round the back reaches the 5.
  board = board_with([crab_at(-1, 0, facing: 1, left: 3)], [crab_at(0, 0, left: 2, right: 5)])
  expect raids(Game(board), 0, 4).map(raid => (raid.length(), raid.theft.prize.size)) == [(2, 5)]
}

test "a plan may use the last move before the bell, and none after it" {
  // The 5 needs two scuttles and then the theft, and a pivot first if it's turned away.
  (strong, weak) = (crab_at(-3, 1, right: 5), crab_at(2, 1, left: 4))
  thief: CrabId = each(0, 3)
  board = if thief == 0 { board_with([strong], [weak]) } else { board_with([weak], [strong]) }
  far = board.after(Move(thief, :pivot(1))) else panic("refused")
  lengths = [(board, 11), (far, 11), (board, 12)].map(((start, round)) => {
    game = Game(start, round: round, turn: side_of(thief), kind: :bell)
    raids(game, thief, longest_plan).map(raid => raid.length())
  })

  expect lengths == [[3], [4], []]
}

test "coral is warned of the last turn's thefts, and indigo of none after it" {
  (thief, victim) = (crab_at(0, 0, right: 5), crab_at(1, 0, left: 3))
  expect threats(Game(board_with([victim], [thief]), round: 12, kind: :bell), :coral).size == 1
  expect threats(
    Game(board_with([thief], [victim]), round: 11, turn: :indigo, kind: :bell),
    :indigo,
  ).size == 1
  expect threats(last_turn([thief], [victim]), :indigo).is_empty()
}
