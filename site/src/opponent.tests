import ./board { Side, side_of }
import ./helpers {
  board_with, crab_at, endgame, expect_no_weak_split, finds_theft, last_turn, melee, positions,
  scuffle, stages,
}
import ./kind { Kind }
import ./pools { Pool }

// Coral's 5 holds off the 5 next to it, but half of it wouldn't.
const coral_holding_off = Game(board_with([crab_at(-1, 3, left: 5)], [crab_at(-2, 3, right: 5)]))

test "a split is weak if it lets in a thief that the whole anemone kept out" {
  expect split_weakness(coral_holding_off, [split_by(0), :rest])?.theft.prize.size == 3
  expect split_weakness(coral_holding_off, [:rest]) is none
}

test "a split isn't weak if the half still holds, or if the crab was open anyway" {
  holds = Game(board_with([crab_at(-1, 3, left: 5)], [crab_at(-2, 3, right: 3)]))
  open = Game(board_with([crab_at(-1, 3, right: 5)], [crab_at(-2, 3, right: 4)]))
  expect split_weakness(holds, [split_by(0), :rest]) is none
  expect split_weakness(open, [split_by(0), :rest]) is none
}

test "it splits when no rival is near" {
  game = Game(board_with([crab_at(-1, 2, left: 5)], [crab_at(3, -3, right: 2)]))
  expect decide(game, each(Level.all), 1).plays.has(split_by(0))
}

test "it says which raid talked it out of a split" {
  fears = List.filled_by(20, seed => decide(coral_holding_off, :hatchling, u32(seed)).feared)
  expect fears.any(fear => fear is some(raid) and (raid.thief, raid.victim) == (3, 0))
}

test "it goes round a guard to win" {
  game = Game(board_with([crab_at(-2, 1, right: 1)], [crab_at(0, 0, left: 5)]))
  expect game.after_all(decide(game, each(Level.all), 1).plays)?.winner() == :coral
}

test "it takes a win at once, though the sun would finish its rival anyway" {
  game = Game(board_with([crab_at(0, 0, right: 5)], [crab_at(1, 0, left: 1)]), round: 13)
  expect game.after_all(decide(game, each(Level.all), 1).plays)?.winner() == :coral
}

test "it stays in the last of the water, though its rival could rob it there" {
  rivals = [crab_at(1, 0, left: 5, right: 5), crab_at(-1, 0, left: 5, right: 5)]
  game = Game(board_with([crab_at(0, 0, right: 1)], rivals), round: 10)
  expect game.after_all(decide(game, each(Level.all), 1).plays)?.is_over() == false
}

// Who has won, if anyone, after each turn that this side could play.
fn possible_winners(game: Game, side: Side) -> List<Side?> {
  if game.turn != side or game.is_over() { return [game.winner()] }
  plays = [Play.rest] + game.moves().map(move => Play.move(move))
  plays.flat_map(play => possible_winners(game.after(play) else panic("refused"), side))
}

test "it wins whenever a turn can, and loses in its own turn only if every turn does" (seed: u32) {
  set_time_limit(2m)
  for (kind, round) in stages {
    game = endgame(seed, round, kind)
    winners = possible_winners(game, game.turn)
    best: Side? = if winners.has(game.turn) {
      game.turn
    } else if winners.has(none) {
      none
    } else {
      game.turn.rival()
    }

    for level in Level.all { expect take_turn(game, level, seed).winner() == best }
  }
}

// Plays the computer's turn, and checks each of its splits against a search.
fn take_turn(game: Game, level: Level, seed: u32) -> Game {
  plays = decide(game, level, seed).plays
  next = game.after_all(plays) else panic("a play was refused")
  expect next.turn != game.turn or next.is_over()
  expect_no_weak_split(game, plays)
  next
}

test "it plays a whole turn, and never splits a safe crab open" (seed: u32, level: Level) {
  set_time_limit(2m)
  _ = take_turn(scuffle(seed), level, seed)
}

test "it never splits a safe crab open, in any round" (seed: u32) {
  set_time_limit(2m)
  for game in positions(seed) { _ = take_turn(game, :hatchling, seed) }
}

// Late in a bout it seldom wants to split, so this tries its check on turns that it wouldn't
// choose.
test "a split is called weak exactly when a search finds it so, in any round" (seed: u32) {
  set_time_limit(2m)
  var dice = random.new(seed)
  for game in positions(seed) {
    for id in game.turn.crab_ids() {
      halved = game.after(split_by(id)) else continue
      seconds = halved.moves().filter(move => move.step != :split and game.moves().has(move))
      rest: List<Play> = if seconds.is_empty() {
        []
      } else {
        [:move(seconds[dice.below(seconds.size)])]
      }

      is_weak = is_open_after(halved, rest, id) and not is_open_after(game, rest, id)
      expect (split_weakness(game, [split_by(id)] + rest) is not none) == is_weak
    }
  }
}

fn is_open_after(game: Game, plays: [Play], id: CrabId) -> Bool {
  end = game.after_all(plays) else panic("a play was refused")
  finds_theft(end.left_by(side_of(id)), id)
}

test "it never says that it gave up a split which it makes after all" {
  decisions = List.filled_by(200, seed => decide(coral_holding_off, :hatchling, u32(seed)))
  splitting = decisions.filter(decision => decision.plays.has(split_by(0)))
  expect not splitting.is_empty() and splitting.all(decision => decision.feared is none)
}

test "it never pivots one crab twice in a turn" (seed: u32) {
  if decide(scuffle(seed), :hatchling, seed).plays is [:move(first), :move(second)] {
    expect first.crab != second.crab or first.step is not :pivot(_) or second.step is not :pivot(_)
  }
}

fn duel(start: Game, coral: Level, indigo: Level) -> Game {
  var game = copy start
  while not game.is_over() {
    level = if game.turn == :coral { coral } else { indigo }
    game = take_turn(game, level, u32(game.round))
  }

  game
}

test "the champion beats the hatchling from either side" {
  set_time_limit(2m)
  start = Pool.elbow.opening(each(Kind.all))
  expect duel(start, :champion, :hatchling).winner() == :coral
  expect duel(start, :hatchling, :champion).winner() == :indigo
}

test "bouts to the finish end as they did before there was a bell" {
  set_time_limit(2m)
  (pool, total): (Pool, Int) = each((:flats, 2), (:narrows, 6), (:elbow, 5), (:doorstep, 6))
  end = duel(pool.opening(:finish), :champion, :scrapper)
  expect (end.round, end.board.total(:coral), end.board.total(:indigo)) == (14, total, 0)
}

test "in the last turn, every level wins if any turn would" (seed: u32) {
  set_time_limit(2m)
  game = melee(seed, 12, kind: :bell).left_by(:coral)
  if game.is_over() { return }

  can_win = possible_winners(game, :indigo).has(:indigo)
  for level in Level.all {
    expect (take_turn(game, level, seed).winner() == :indigo) == can_win
  }
}

test "it splits for the count in the last turn, beside a thief that it would otherwise fear" {
  game = last_turn([crab_at(0, 0, right: 5)], [crab_at(1, 0, left: 5)])
  expect split_weakness(Game(game.board, round: 10, turn: :indigo, kind: :bell), [
    split_by(3), :rest,
  ]) is not none
  expect take_turn(game, each(Level.all), 1).winner() == :indigo
}

test "it adds to its total in the last turn, though the result is sure either way" {
  coral = each(
    [crab_at(0, -3, left: 1), crab_at(1, -3)],
    [crab_at(0, -3, left: 5, right: 5), crab_at(1, -3, left: 5)],
  )
  game = last_turn(coral, [crab_at(0, 1, left: 5)])
  expect take_turn(game, each(Level.scrapper, :champion), 1).board.total(:indigo) == 7
}
