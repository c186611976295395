// The tide goes out as the rounds go by. That herds the crabs together, and ends every bout to the
// finish.
import ./claws { Anemone, Claws }
import ./crab { Crab }
import ./hex { Cell, shore_radius }
import ./kind { Kind }

pub type Round = Int where it >= 1

pub table rounds_per_ebb(kind: Kind) -> Int {
  :finish => 3
  :bell   => 2
}

// From this round on, a bout to the finish has no water at all.
pub const dry_round = rounds_per_ebb(:finish) * (shore_radius + 1) + 1

// The outermost ring that's still under water. It's negative once the pool has gone.
pub fn waterline(kind: Kind, round: Int) -> Int {
  ring = shore_radius - (round - 1) / rounds_per_ebb(kind)
  if kind == :bell { max(ring, 1) } else { ring }
}

pub fn is_wet(cell: Cell, kind: Kind, round: Int) -> Bool { cell.ring() <= waterline(kind, round) }

pub fn is_growing_round(round: Int) -> Bool { round % 2 == 0 }

// What a crab will hold if its side ends a turn with it standing there.
pub fn weathered(member: Crab, kind: Kind, round: Round) -> Claws {
  claim is_weathered(member, kind, round, result)

  if not is_wet(member.cell, kind, round) { return member.claws.withered() }
  if is_growing_round(round) { member.claws.regrown() } else { member.claws }
}

pub spec fn is_weathered(member: Crab, kind: Kind, round: Round, after: Claws) -> Bool {
  change = growth_at(member.cell, kind, round)
  has_grown(member.claws.left, change, after.left)
    and has_grown(member.claws.right, change, after.right)
}

// The crab is on dry sand, and has nothing bigger than a 1.
pub spec fn is_withering_away(member: Crab, kind: Kind, round: Round) -> Bool {
  growth_at(member.cell, kind, round) < 0
    and max(member.claws.left?.size else 0, member.claws.right?.size else 0) == 1
}

// The tide again, so that the claims don't lean on is_wet. In a bout to the finish, the middle is
// under water until round 12 ends, and each ring around it for three rounds fewer. In one to the
// bell, the outer ring goes after round 2, the next after round 4, and no more.
spec fn growth_at(cell: Cell, kind: Kind, round: Round) -> Int {
  ring = max(max(cell.q.abs(), cell.r.abs()), (cell.q + cell.r).abs())
  is_dry = match kind {
    :finish => round > 12 - 3 * ring
    :bell => ring > 3 or (ring == 3 and round > 2) or (ring == 2 and round > 4)
  }

  if is_dry { return -1 }
  if round % 2 == 0 { 1 } else { 0 }
}

// An anemone stops at its full size, and is gone at 0. Nothing grows in an empty claw.
spec fn has_grown(before: Anemone?, change: Int, after: Anemone?) -> Bool {
  was = before else return after is none
  now = after else return was.size + change == 0
  now.size == min(was.size + change, was.full_size) and now.full_size == was.full_size
}
