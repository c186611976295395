import ./board { Move }

fn played(setup: Setup) -> Bout {
  var bout = Bout(setup)
  for play in [Play.move(Move(0, :split)), :rest, :move(Move(3, :split)), :rest] {
    expect bout.play(play)
  }

  bout
}

test "undo takes back the computer's reply with the play that it answered" {
  var bout = played(:computer(:flats, :scrapper))
  bout.undo()
  expect (bout.history.size, bout.game.turn, bout.game.moves_left) == (1, :coral, 1)
  bout.undo()
  bout.undo()
  expect bout == Bout(:computer(:flats, :scrapper))
}

test "between friends, undo takes back one play" {
  var bout = played(:friend(:flats))
  bout.undo()
  expect (bout.history.size, bout.game.turn) == (3, :indigo)
}

test "undo in the computer's turn drops the rest of that turn too" {
  var bout = Bout(:computer(:flats, :scrapper))
  expect bout.play(:rest)
  bout.play_for_computer(1)
  expect bout.intended is not none
  bout.undo()
  expect bout == Bout(:computer(:flats, :scrapper))
}
