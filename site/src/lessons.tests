import ./opponent

test "each lesson can be passed by the champion, and not by doing nothing" {
  lesson = each(Lesson.all)
  start = lesson.opening()
  solved = start.after_all(opponent.decide(start, :champion, 0).plays) else panic("refused")
  expect lesson.is_passed(solved)
  expect not lesson.is_passed(start.left_by(:coral))
}
