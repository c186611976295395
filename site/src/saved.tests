import ./board { Move }

test "a saved bout is replayed only as far as it's legal" {
  split = Play.move(Move(0, :split))
  saved = Saved { setup: :friend(:flats), plays: [split, split, :rest] }
  expect Saved.of(saved.replayed()) == Saved { ..saved, plays: [split] }
}
