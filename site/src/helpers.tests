import ./claws { Anemone, AnemoneSize, Claws, whole }
import ./crab { Crab, Facing }
import ./hex { Cell }

// A size of 0 leaves that claw empty.
pub fn crab_at(q: Int, r: Int, facing: Facing = 0, left: Int = 0, right: Int = 0) -> Crab {
  Crab { cell: Cell(q, r), facing, claws: Claws { left: sized(left), right: sized(right) } }
}

fn sized(size: Int) -> Anemone? { whole(try AnemoneSize.of(size)) }
