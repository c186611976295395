// The places where a bout can begin. Each side's start is the other's, turned half way round.
import json { Json }
import ./board { Board }
import ./claws { Claws, whole }
import ./crab { Crab }
import ./game { Game }
import ./hex { Cell }
import ./kind { Kind }

pub table Pool | title: Str | rock: Cell {
  flats        | "Flats"    | Cell(3, 0)
  narrows      | "Narrows"  | Cell(2, 0)
  elbow        | "Elbow"    | Cell(2, -1)
  doorstep     | "Doorstep" | Cell(1, 1)
}

pub Pool is Json

const team = [
  Crab { cell: Cell(-3, 2), facing: 0, claws: Claws { right: whole(5) } },
  Crab { cell: Cell(-1, 2), facing: 0, claws: Claws { left: whole(3), right: whole(3) } },
  Crab { cell: Cell(1, 2), facing: 0, claws: Claws { left: whole(4) } },
]

pub fn Pool.opening(self, kind: Kind) -> Game {
  [a, b, c] = team
  crabs = [a, b, c, across_from(a), across_from(b), across_from(c)]
  board = Board.of(crabs, [@rock, @rock.mirrored()]) else panic("a crab starts on a rock")
  Game(board, kind: kind)
}

fn across_from(member: Crab) -> Crab {
  Crab { ..member, cell: member.cell.mirrored(), facing: (member.facing + 3) % 6 }
}
