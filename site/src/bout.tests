import ./board { Move }
import ./helpers { board_with, bout_after, crab_at, expect_no_weak_split, melee }
import ./kind { Kind }
import ./pools { Pool }

const each_side_splits: List<Play> = [:move(Move(0, :split)), :rest, :move(Move(3, :split)), :rest]

test "undo takes back the computer's reply with the play that it answered" {
  var bout = bout_after(:computer(:flats, :finish, :scrapper, :coral), each_side_splits)
  bout.undo()
  expect (bout.history.size, bout.game.turn, bout.game.moves_left) == (1, :coral, 1)
  bout.undo()
  bout.undo()
  expect bout == Bout(:computer(:flats, :finish, :scrapper, :coral))
}

test "between friends, undo takes back one play" {
  var bout = bout_after(:friend(:flats, :finish), each_side_splits)
  bout.undo()
  expect (bout.history.size, bout.game.turn) == (3, :indigo)
}

test "undo in the computer's turn drops the rest of that turn too" {
  var bout = Bout(:computer(:flats, :finish, :scrapper, :coral))
  expect bout.play(:rest)
  bout.play_for_computer(1)
  expect bout.intended is not none
  bout.undo()
  expect bout == Bout(:computer(:flats, :finish, :scrapper, :coral))
}

test "as indigo, undo stops at the computer's opening, and leaves it alone" {
  var bout = Bout(:computer(:flats, :finish, :scrapper, :indigo))
  while not bout.awaits_person() {
    bout.play_for_computer(1)
    opened = copy bout
    bout.undo()
    expect bout == opened and not bout.can_undo()
  }

  opened = copy bout
  expect (bout.game.round, bout.game.turn) == (1, :indigo) and bout.play(:rest)
  for _ in 0..each(0, 1, 2) { bout.play_for_computer(1) }
  expect bout.can_undo()
  bout.undo()
  expect bout == opened
}

test "through a whole bout on either side, each player can move only in its own turn" {
  side = each(Side.all)
  var bout = Bout(:computer(each(Pool.all), each(Kind.all), :hatchling, side))
  while not bout.game.is_over() {
    (before, next) = (copy bout, opponent.decide(bout.game, :hatchling, 1).plays[0])
    if bout.game.turn == side {
      bout.play_for_computer(1)
      expect bout == before and bout.play_for_person(next) and bout.can_undo()
    } else {
      expect not bout.play_for_person(next) and not bout.play_for_person(:rest) and bout == before
      bout.play_for_computer(1)
    }

    expect bout.history.size == before.history.size + 1
  }
}

test "the history has the raid that talked the computer out of a split" {
  // Indigo's 5 holds off the 5 next to it, but half of it wouldn't.
  indigo_holding_off =
    Game(board_with([crab_at(-2, 3, right: 5)], [crab_at(-1, 3, left: 5)]), turn: :indigo)
  fears = List.filled_by(20, seed => {
    var bout = Bout {
      setup: :computer(:flats, :finish, :hatchling, :coral),
      game: indigo_holding_off,
      history: [],
    }

    bout.play_for_computer(u32(seed))
    bout.history[0].feared
  })

  expect fears.has(Fear { thief: 0, victim: 3 })
}

// After round 12, a deal may have bigger anemones than a bout could.
fn dealt(seed: u32) -> Bout {
  kind = each(Kind.all)
  Bout {
    setup: :friend(:flats, kind),
    game: melee(seed, 1 + Int(seed) % 12, kind: kind),
    history: [],
  }
}

test "following the hints plays one turn of the champion's, with no weak split" (seed: u32) {
  set_time_limit(2m)
  var bout = dealt(seed)
  start = copy bout.game
  while bout.game.turn == start.turn and not bout.game.is_over() { expect bout.play(bout.hint()) }

  made = bout.history.map(entry => entry.play)
  expect made == opponent.decide(start, :champion, 0).plays
  expect_no_weak_split(start, made)
}

test "after a first move that wasn't the hint, the next hint is for the new position" (seed: u32) {
  set_time_limit(2m)
  var bout = dealt(seed)
  hint = bout.hint()
  others = bout.game.moves().filter(move => hint != :move(move))
  expect bout.play(:move(others[Int(seed) % others.size]))
  expect bout.game.is_over() or bout.hint() == opponent.decide(bout.game, :champion, 0).plays[0]
}
