import ./board { Move }
import ./helpers { board_with, crab_at }

fn played(setup: Setup) -> Bout {
  var bout = Bout(setup)
  for play in [Play.move(Move(0, :split)), :rest, :move(Move(3, :split)), :rest] {
    expect bout.play(play)
  }

  bout
}

test "undo takes back the computer's reply with the play that it answered" {
  var bout = played(:computer(:flats, :scrapper))
  bout.undo()
  expect (bout.history.size, bout.game.turn, bout.game.moves_left) == (1, :coral, 1)
  bout.undo()
  bout.undo()
  expect bout == Bout(:computer(:flats, :scrapper))
}

test "between friends, undo takes back one play" {
  var bout = played(:friend(:flats))
  bout.undo()
  expect (bout.history.size, bout.game.turn) == (3, :indigo)
}

test "undo in the computer's turn drops the rest of that turn too" {
  var bout = Bout(:computer(:flats, :scrapper))
  expect bout.play(:rest)
  bout.play_for_computer(1)
  expect bout.intended is not none
  bout.undo()
  expect bout == Bout(:computer(:flats, :scrapper))
}

test "the history has the raid that talked the computer out of a split" {
  // Indigo's 5 holds off the 5 next to it, but half of it wouldn't.
  standoff = Game(board_with([crab_at(-2, 3, right: 5)], [crab_at(-1, 3, left: 5)]), turn: :indigo)
  fears = List.filled_by(20, seed => {
    var bout = Bout { setup: :computer(:flats, :hatchling), game: standoff, history: [] }
    bout.play_for_computer(u32(seed))
    bout.history[0].feared?.parties()
  })

  expect fears.has((0, 3))
}
