import test_tabs { BrowserTab, css, open_tab, wait }
import ./board { Move }
import ./bout { Bout }
import ./game { Play }
import ./helpers { finds_theft }
import ./page_helpers { command, follow_hint, play_count, result_card }

test "each lesson can be passed by its hints, and not by doing nothing" {
  lesson = each(Lesson.all)
  var solved = Bout(:lesson(lesson))
  while solved.awaits_person() { expect solved.play(solved.hint()) }
  expect passes(lesson, solved)
  expect lesson.shortfall([Play.rest], lesson.opening().left_by(:coral)) is not none
}

// The lesson after each way that the rest of its turn could be played.
fn endings(start: Bout) -> List<Bout> {
  if not start.awaits_person() { return [start] }
  ([Play.rest] + start.game.moves().map(move => Play.move(move))).flat_map(play => {
    var next = copy start
    expect next.play(play)
    endings(next)
  })
}

fn passes(lesson: Lesson, end: Bout) -> Bool { lesson.shortfall(end.plays(), end.game) is none }

test "of all the turns in each lesson, just those that do what it teaches pass" {
  lesson = each(Lesson.all)
  for end in endings(Bout(:lesson(lesson))) {
    is_safe = not end.game.is_over() and not finds_theft(end.game, 0)
    has_split = end.history.any(entry => entry.play == :move(Move(0, :split)))
    has_won = end.game.board.total(:indigo) == 0
    expect passes(lesson, end) == match lesson {
      :split => is_safe and has_split
      :tide => is_safe or has_won
      else => has_won
    }
  }
}

test "of all the turns in each lesson, those that fail are told the first thing that went wrong" {
  lesson = each(Lesson.all)
  for end in endings(Bout(:lesson(lesson))) {
    reason = lesson.shortfall(end.plays(), end.game) else continue
    expect if end.game.board.total(:coral) == 0 {
      reason == :withered
    } else if lesson is not :split | :tide {
      reason == :rival_still_armed
    } else if finds_theft(end.game, 0) {
      reason is :open_to(raid) and raid.victim == 0
    } else {
      reason == :no_split
    }
  }
}

test "while a lesson can still be passed, following its hints passes it" {
  set_time_limit(2m)
  lesson = each(Lesson.all)
  start = Bout(:lesson(lesson))
  for first in [List<Move>()] + start.game.moves().map(move => [move].list()) {
    var tried = copy start
    for move in first { expect tried.play(:move(move)) }
    can_pass = endings(tried).any(end => passes(lesson, end))
    while tried.awaits_person() { expect tried.play(tried.hint()) }
    expect passes(lesson, tried) == can_pass
  }
}

// The rest of these tests play the lessons on the page.

// The two presses that pass each of the first six lessons.
const solutions = [
  ("Scuttle 2 east", "Steal Jab’s 3 with a bigger 4"),
  ("Pivot to face south", "Steal Jab’s 3 with a bigger 4"),
  ("Scuttle 2 east", "Steal Jab’s 5 past an empty right claw"),
  ("Drop right 4", "Steal Jab’s 5 from behind"),
  ("Split", "End turn"),
  ("Pivot to face northeast", "Scuttle 2 northwest"),
]

test "the lessons can be played through, and the bout is still there afterward" with test_tabs {
  tab = open_tab("/")
  tab.click("Split")
  tab.click("Lessons")
  for solution in solutions {
    tab.click(solution.0)
    tab.click(solution.1)
    wait(2s)
    tab.click("Next lesson")
  }

  expect tab.is_visible("Lesson 7 of 7")
  tab.click(css("#spot-1"))
  tab.click("Steal Jab’s 5 from behind")
  tab.click(css("#spot-0"))
  tab.click("Steal Jab’s 4 past an empty left claw")
  wait(2s)
  tab.click("Play a bout")
  expect tab.is_visible("Coral has 1 move left") and tab.texts(css("#crab-0 .pompom")) == ["2", "3"]
}

test "a lesson that's failed says why, and can be tried again" with test_tabs {
  tab = open_tab("/")
  tab.click("New here? Learn in two minutes")
  tab.click("End turn")
  wait(5s)
  expect tab.texts(css(".result p")) == ["Indigo still has an anemone."]
  expect play_count(tab) == 1
  tab.click("Try again")
  expect tab.is_visible("Lesson 1 of 7") and tab.is_visible("Coral has 2 moves left")
}

test "however a lesson ends, nothing covers the pool until its last play has been shown"
    with test_tabs {
  tab = open_tab("/")
  tab.click("Lessons")
  for solution in solutions {
    for is_solved in [false, true] {
      if is_solved { tab.click(solution.0) }
      tab.click(if is_solved { solution.1 } else { "End turn" })
      wait(600ms)
      expect tab.count(css("#stage button")) == 0
      wait(400ms)
      tab.click(if is_solved { "Next lesson" } else { "Try again" })
    }
  }
}

fn open_lesson_five() -> BrowserTab {
  tab = open_tab("/")
  tab.click("Lessons")
  for solution in solutions[..4] {
    for label in [solution.0, solution.1] { tab.click(label) }
    wait(1s)
    tab.click("Next lesson")
  }

  tab
}

test "lesson 5 names Split, and its hints split and pass" with test_tabs {
  tab = open_lesson_five()
  while not tab.is_disabled("Hint") { follow_hint(tab) }

  wait(1s)
  expect tab.has_text(css(".commentary"), "Pip splits 4 into 2 + 2.")
  expect tab.texts(css(".result h2")) == ["That’s it!"]
  expect tab.has_text(css(".briefing p"), "Split")
}

test "lesson 5 isn't passed without a split, even by a safe turn" with test_tabs {
  (orders, advice): (List<Str>, Str) = each(
    (["End turn"], "Jab could steal Pip’s 4 past an empty left claw."),
    (
      ["Split", "Undo", "Steal Baron’s 2 with a bigger 4", "Pivot to face southwest"],
      "You’re out of danger, but you didn’t split. Press Split to guard both sides.",
    ),
  )
  tab = open_lesson_five()
  for order in orders { tab.click(order) }
  expect result_card(tab) == advice and tab.texts(css(".result h2")) == ["Not quite"]
}

test "each card says how its lesson went, and what comes next" with test_tabs {
  tab = open_lesson_five()
  command(tab, 0, ["Split", "End turn"])
  expect tab.is_visible("The turn is over")
  expect result_card(tab) == "Up next: Mind the tide." and tab.is_visible("That’s it!")

  for label in ["Next lesson", "End turn"] { tab.click(label) }
  expect result_card(tab) == "The sun took your last anemone." and tab.is_visible("Not quite")

  tab.click("Try again")
  command(tab, 0, [solutions[5].0, solutions[5].1])
  wait(1s)
  tab.click("Next lesson")
  command(tab, 1, ["Steal Jab’s 5 from behind"])
  command(tab, 0, ["Steal Jab’s 4 past an empty left claw"])
  expect result_card(tab) == "That’s every trick in the pool." and tab.is_visible("You’re ready")
}
