// The tide goes out as the rounds go by. That herds the crabs together, and ends every bout.
import ./claws { Claws }
import ./crab { Crab }
import ./hex { Cell, shore_radius }

pub const rounds_per_ebb = 3

// From this round on, there's no water at all.
pub const dry_round = rounds_per_ebb * (shore_radius + 1) + 1

// The outermost ring that's still under water. It's negative once the pool has gone.
pub fn waterline(round: Int) -> Int { shore_radius - (round - 1) / rounds_per_ebb }

pub fn is_wet(cell: Cell, round: Int) -> Bool { cell.ring() <= waterline(round) }

pub fn is_growing_round(round: Int) -> Bool { round % 2 == 0 }

// What a crab will hold if its side ends a turn with it standing there.
pub fn weathered(member: Crab, round: Int) -> Claws {
  if not is_wet(member.cell, round) { return member.claws.withered() }
  if is_growing_round(round) { member.claws.regrown() } else { member.claws }
}
