test "the shore has rings of 1, 6, 12 and 18 cells" {
  expect [0, 1, 2, 3].map(ring => cells.count(cell => cell.ring() == ring)) == [1, 6, 12, 18]
  expect cells.size == 37
}

test "a walk is as long as it says, and the opposite one comes back" (direction: Direction) {
  for cell in cells {
    there = cell.toward(direction, distance: 2)
    expect cell.distance_to(there) == 2
    expect cell.direction_to(there) is none
    expect there.toward(opposite(direction), distance: 2) == cell
  }
}
