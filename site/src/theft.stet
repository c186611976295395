// What happens when one crab reaches for another's anemone.
import ./claws { Anemone, Claw }
import ./crab { Arc, Crab }
import ./hex { Direction }

// What two neighbors turn toward each other. `attack` and `guard` are the sizes in those arcs.
pub data Encounter { thief_arc: Arc, attack: Int, victim_arc: Arc, guard: Int }

pub data Theft { encounter: Encounter, prize: Anemone, from: Claw, into: Claw }

// Returns none unless the crabs are neighbors.
pub fn encounter_between(thief: Crab, victim: Crab) -> Encounter? {
  direction = try thief.cell.direction_to(victim.cell)
  thief_arc = thief.arc_toward(direction)
  victim_arc = victim.arc_toward(hex.opposite(direction))
  Encounter {
    thief_arc,
    attack: thief.sting(thief_arc),
    victim_arc,
    guard: victim.sting(victim_arc),
  }
}

// Returns none if the theft would fail.
pub fn attempt(thief: Crab, victim: Crab) -> Theft? {
  claim every direction: Direction {
    if thief.cell.direction_to(victim.cell) == direction and is_contest(thief, victim) {
      (result is not none) == (facing_size(thief, direction) > facing_size(victim, direction + 3))
    }
  }

  // The prize really was the victim's, and never lands in a claw that's already holding one.
  claim if result is some(theft) {
    thief.cell.distance_to(victim.cell) == 1
      and victim.claws.get(theft.from) == theft.prize
      and thief.claws.get(theft.into) is none
  }

  // A guard that's beaten is itself what's taken, so it always protects the other claw. A side with
  // no guard gives up the bigger anemone, or the left one if they're equal.
  claim every direction: Direction {
    if result is some(theft) and victim.cell.direction_to(thief.cell) == direction {
      if facing_size(victim, direction) > 0 {
        theft.from == facing_claw(victim, direction)
          and theft.prize.size == facing_size(victim, direction)
      } else {
        (theft.from == :left)
          == ((victim.claws.left?.size else 0) >= (victim.claws.right?.size else 0))
      }
    }
  }

  encounter = try encounter_between(thief, victim)
  if thief.claws.are_full() or encounter.attack <= encounter.guard { return none }

  from: Claw = match encounter.victim_arc {
    :left if encounter.guard > 0 => :left
    :right if encounter.guard > 0 => :right
    else => victim.claws.stronger()
  }

  Theft { encounter, prize: try victim.claws.get(from), from, into: thief.claws.stronger().other() }
}

// The thief has a free claw, and the victim has something to lose.
spec fn is_contest(thief: Crab, victim: Crab) -> Bool {
  (thief.claws.left is none or thief.claws.right is none)
    and (victim.claws.left is not none or victim.claws.right is not none)
}

// The arcs again, in degrees, so that the claims don't lean on Crab.arc_toward. Each claw covers
// the 120 degrees on its own side of straight ahead.
spec fn facing_claw(crab: Crab, direction: Int) -> Claw? {
  bearing = (360 + 30 + 60 * direction - 60 * crab.facing) % 360
  if bearing < 120 { return :right }
  if bearing > 240 { return :left }
  none
}

spec fn facing_size(crab: Crab, direction: Int) -> Int {
  match facing_claw(crab, direction) {
    some(:left) => crab.claws.left?.size else 0
    some(:right) => crab.claws.right?.size else 0
    none => 0
  }
}
