import ./helpers { board_with, crab_at }

fn destinations(board: Board) -> List<Cell> {
  board.steps(0)
    .filter(step => step is :scuttle(_, _))
    .filter_map(step => board.after(Move(0, step))?.crabs[0].cell)
}

test "a crab walks one or two cells to either side" {
  north = board_with([crab_at(0, 0, left: 3)], [])
  expect destinations(north) == [Cell(-1, 0), Cell(-2, 0), Cell(1, 0), Cell(2, 0)]
  turned = board_with([crab_at(0, 0, facing: 1, left: 3)], [])
  expect destinations(turned) == [Cell(0, -1), Cell(0, -2), Cell(0, 1), Cell(0, 2)]
}

test "crabs, rocks and the edge of the shore are in the way" {
  expect destinations(board_with([crab_at(1, 0, left: 3)], [crab_at(0, 0, left: 1)]))
    == [Cell(2, 0)]
  expect destinations(board_with([crab_at(0, 3, left: 3)], [])) == [Cell(-1, 3), Cell(-2, 3)]
}

test "a crab that's robbed of its last anemone is out, and its cell is free" {
  var board = board_with([crab_at(1, 0, left: 3)], [crab_at(0, 0, right: 2)])
  expect board.apply(Move(0, :steal(3)))
  expect board.crabs[0] == crab_at(1, 0, left: 3, right: 2)
  expect board.steps(3).is_empty()
  expect destinations(board).has(Cell(0, 0))
}

test "a crab can't rob its own side" {
  board = board_with([crab_at(1, 0, left: 3), crab_at(0, 0, right: 2)], [])
  expect board.after(Move(0, :steal(1))) is none
}

test "a board can't begin with two things in one cell" {
  rocks = [Cell(-3, 0), Cell(3, 0)]
  expect Board.of([crab_at(0, 0, left: 1); 6], rocks) is none
}

test "the steps on offer are the ones that are allowed" (facing: Facing, held: Claws, step: Step) {
  mover = Crab { cell: Cell(1, 0), facing, claws: held }
  board =
    board_with([mover, crab_at(1, 1, left: 1)], [crab_at(0, 0, right: 2), crab_at(1, -1, left: 4)])
  expect board.steps(0).has(step) == (board.after(Move(0, step)) is not none)
}
