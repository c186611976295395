import ./board { Move }
import ./helpers { approach_on_jab, expect_no_weak_split }
import ./opponent
import ./pools { Pool }

test "a saved bout is replayed only as far as it's legal" {
  split = Play.move(Move(0, :split))
  saved = Saved { setup: :friend(:flats), plays: [split, split, :rest] }
  expect Saved.of(saved.replayed()) == Saved { ..saved, plays: [split] }
}

fn reloaded(bout: Bout) -> Bout { json.decode<Saved>(json.encode(Saved.of(bout))).replayed() }

test "at every play of a bout, a reload gives back all of it" (seed: u32) {
  set_time_limit(2m)
  setup = Setup.computer(:doorstep, :hatchling)
  var bout =
    Saved { setup, kind: each(Kind.all), side: each(Side.all), plays: approach_on_jab }.replayed()
  while not bout.game.is_over() {
    if bout.awaits_person() {
      expect bout.play(opponent.decide(bout.game, :hatchling, seed).plays[0])
    } else {
      bout.play_for_computer(seed)
    }

    expect reloaded(bout) == bout
  }
}

test "the computer keeps to its turn, though it's reloaded after every play" (
  pool: Pool,
  seed: u32,
) {
  set_time_limit(2m)
  var bout = Bout(:computer(pool, :hatchling), side: each(Side.all))
  while not bout.game.is_over() {
    (start, played) = (copy bout.game, bout.history.size)
    plays = opponent.decide(start, :hatchling, seed).plays
    for at, play in plays {
      if bout.awaits_person() {
        expect bout.play(play)
      } else {
        bout.play_for_computer(seed +% u32(at))
      }

      bout = reloaded(bout)
    }

    made = bout.history[played..].map(entry => entry.play)
    expect_no_weak_split(start, made)
    expect made == plays
  }
}

test "the computer thinks again if a save has no legal play to finish its turn with" {
  intended = each("", `,"intended":{"move":{"crab":0,"step":"split"}}`)
  text = `{"plays":["rest",{"move":{"crab":3,"step":"split"}}]` + intended + "}"
  var bout = json.decode<Saved>(text).replayed()
  expect bout.history.size == 2
  bout.play_for_computer(1)
  expect bout.history.size == 3 and bout.awaits_person()
}

test "a save that's cut short drops what the computer intended" {
  split = Play.move(Move(3, :split))
  expect Saved { plays: [:rest, :move(Move(0, :split))], intended: split }.replayed().intended
    is none
}

test "a save from before there were kinds is of a bout to the finish" {
  text = `{"setup":{"friend":"narrows"},"plays":["rest","rest","rest","rest","rest"],"fears":[]}`
  game = json.decode<Saved>(text).replayed().game
  expect (game.kind, game.round, game.board.total(:coral)) == (:finish, 3, 15)
}

test "only a bout against the computer can be saved as indigo" {
  (setup, side): (Setup, Side) = each(
    (:computer(:flats, :champion), :indigo),
    (:friend(:flats), :coral),
    (:lesson(:bigger), :coral),
  )
  expect Saved { setup, side: :indigo }.replayed().side == side
}
