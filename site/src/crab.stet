// Where a crab stands, and which of its claws faces each way.
import ./claws { Claw, Claws }
import ./hex { Cell, Direction }

// A crab faces a corner of its cell, counted clockwise from north. That leaves a neighboring cell
// straight off each of its sides, for it to walk into.
pub type Facing = Int where 0 <= it <= 5

pub const facings: List<Facing> = [0, 1, 2, 3, 4, 5]

// Each arc covers two of the six cells around a crab.
pub type Arc = left | right | back

pub data Crab { cell: Cell, facing: Facing, claws: Claws }

// A crab with nothing left to wave burrows into the sand, and is out of the game.
pub fn Crab.is_out(self) -> Bool { @claws.are_empty() }

pub fn Crab.is_at(self, cell: Cell) -> Bool { @cell == cell and not @is_out() }

pub fn Crab.arc_toward(self, direction: Direction) -> Arc {
  match (direction + 6 - @facing) % 6 {
    0 | 1 => :right
    2 | 3 => :back
    else => :left
  }
}

// The size of the anemone that covers an arc, or 0 if it's unguarded.
pub fn Crab.sting(self, arc: Arc) -> Int {
  match arc {
    :left => @claws.size_in(:left)
    :right => @claws.size_in(:right)
    :back => 0
  }
}

// The way that the crab goes when it walks with this claw leading.
pub fn Crab.sideways(self, leading: Claw) -> Direction {
  (@facing + if leading == :right { 1 } else { 4 }) % 6
}
