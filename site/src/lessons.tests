import ./board { Move }
import ./bout { Bout }
import ./game { Play }
import ./helpers { finds_theft }

test "each lesson can be passed by its hints, and not by doing nothing" {
  lesson = each(Lesson.all)
  var solved = Bout(:lesson(lesson))
  while solved.awaits_person() { expect solved.play(solved.hint()) }
  expect passes(lesson, solved)
  expect not lesson.is_passed([Play.rest], lesson.opening().left_by(:coral))
}

// The lesson after each way that the rest of its turn could be played.
fn endings(start: Bout) -> List<Bout> {
  if not start.awaits_person() { return [start] }
  ([Play.rest] + start.game.moves().map(move => Play.move(move))).flat_map(play => {
    var next = copy start
    expect next.play(play)
    endings(next)
  })
}

fn passes(lesson: Lesson, end: Bout) -> Bool { lesson.is_passed(end.plays(), end.game) }

test "of all the turns in each lesson, just those that do what it teaches pass" {
  lesson = each(Lesson.all)
  for end in endings(Bout(:lesson(lesson))) {
    is_safe = not end.game.is_over() and not finds_theft(end.game, 0)
    has_split = end.history.any(entry => entry.play == :move(Move(0, :split)))
    has_won = end.game.board.total(:indigo) == 0
    expect passes(lesson, end) == match lesson {
      :split => is_safe and has_split
      :tide => is_safe or has_won
      else => has_won
    }
  }
}

test "while a lesson can still be passed, following its hints passes it" {
  set_time_limit(2m)
  lesson = each(Lesson.all)
  start = Bout(:lesson(lesson))
  for first in [List<Move>()] + start.game.moves().map(move => [move].list()) {
    var tried = copy start
    for move in first { expect tried.play(:move(move)) }
    can_pass = endings(tried).any(end => passes(lesson, end))
    while tried.awaits_person() { expect tried.play(tried.hint()) }
    expect passes(lesson, tried) == can_pass
  }
}
