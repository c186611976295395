// The shore is a hexagon of 37 six-sided cells.

pub const shore_radius = 3

// The six ways out of a cell, clockwise from the northeast.
pub type Direction = Int where 0 <= it <= 5

// Axial coordinates, with the origin in the middle. q grows to the east, and r to the southeast.
pub data Cell { q: Int, r: Int }

pub fn Cell.new(q: Int, r: Int) -> Cell { Cell { q, r } }

pub const directions: List<Direction> = [0, 1, 2, 3, 4, 5]
pub const cells: List<Cell> = list_cells()

pub fn opposite(direction: Direction) -> Direction { (direction + 3) % 6 }

pub fn Cell.toward(self, direction: Direction, distance: Int = 1) -> Cell {
  match direction {
    0 => Cell(@q + distance, @r - distance)
    1 => Cell(@q + distance, @r)
    2 => Cell(@q, @r + distance)
    3 => Cell(@q - distance, @r + distance)
    4 => Cell(@q - distance, @r)
    else => Cell(@q, @r - distance)
  }
}

// Returns none unless the two cells touch.
pub fn Cell.direction_to(self, other: Cell) -> Direction? {
  claim every direction: Direction { (result == direction) == (@toward(direction) == other) }

  match (other.q - @q, other.r - @r) {
    (1, -1) => 0
    (1, 0) => 1
    (0, 1) => 2
    (-1, 1) => 3
    (-1, 0) => 4
    (0, -1) => 5
    else => none
  }
}

pub fn Cell.distance_to(self, other: Cell) -> Int {
  (q, r) = (other.q - @q, other.r - @r)
  max(max(q.abs(), r.abs()), (q + r).abs())
}

// How many cells this one is from the middle.
pub fn Cell.ring(self) -> Int { @distance_to(Cell(0, 0)) }

pub fn Cell.is_on_shore(self) -> Bool {
  is_within_shore(@q) and is_within_shore(@r) and is_within_shore(@q + @r)
}

fn is_within_shore(coordinate: Int) -> Bool { -shore_radius <= coordinate <= shore_radius }

// The matching cell on the other side of the middle.
pub fn Cell.mirrored(self) -> Cell { Cell(-@q, -@r) }

fn list_cells() -> List<Cell> {
  var found = List<Cell>()
  for r in -shore_radius..=shore_radius {
    for q in -shore_radius..=shore_radius {
      if Cell(q, r).is_on_shore() { found.push(Cell(q, r)) }
    }
  }

  found
}
