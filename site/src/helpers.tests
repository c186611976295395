import ./board { Board }
import ./claws { Anemone, AnemoneSize, Claws, whole }
import ./crab { Crab, Facing }
import ./hex { Cell }

// A size of 0 leaves that claw empty.
pub fn crab_at(q: Int, r: Int, facing: Facing = 0, left: Int = 0, right: Int = 0) -> Crab {
  Crab { cell: Cell(q, r), facing, claws: Claws { left: sized(left), right: sized(right) } }
}

fn sized(size: Int) -> Anemone? { whole(try AnemoneSize.of(size)) }

// Any crabs that aren't listed are out. The rocks lie at the far east and west.
pub fn board_with(coral: [Crab], indigo: [Crab]) -> Board {
  var crabs = [crab_at(0, 0); 6]
  for i, member in coral { crabs[i] = member }
  for i, member in indigo { crabs[3 + i] = member }
  Board.of(crabs, [Cell(-3, 0), Cell(3, 0)]) else panic("two things share a cell")
}
