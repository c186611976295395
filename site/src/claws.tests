fn part_of_five(size: AnemoneSize) -> Anemone { Anemone { size, full_size: 5 } }

test "an odd anemone leaves its larger half in the claw that held it" {
  expect Claws { right: whole(5) }.split()
    == Claws { left: part_of_five(2), right: part_of_five(3) }
  expect Claws { left: whole(5) }.split() == Claws { left: part_of_five(3), right: part_of_five(2) }
}

test "a split needs a free claw and something to halve" {
  expect Claws { left: whole(4), right: whole(2) }.split() is none
  expect Claws { left: part_of_five(1) }.split() is none
  expect Claws {}.split() is none
}

test "both halves grow back to the size of their parent, and no further" {
  var claws = Claws { left: whole(3) }.split() else panic("a 3 can be split")
  var totals = List<Int>()
  for _ in 0..4 {
    totals.push(claws.total())
    claws = claws.regrown()
  }

  expect totals == [3, 5, 6, 6]
}

test "the smallest anemone withers away" {
  expect Claws { left: whole(1), right: whole(5) }.withered() == Claws { right: part_of_five(4) }
}

test "a crab keeps its last anemone" {
  expect Claws { left: whole(2), right: whole(4) }.dropped(:left) == Claws { right: whole(4) }
  expect Claws { right: whole(4) }.dropped(:right) is none
}
