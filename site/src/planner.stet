// Finds the ways round a rival's guard. Plans, warnings and the opponent all come from here.
part frontier

import ./board { Board, CrabId, Move, Side, Step, side_of }
import ./crab { Crab }
import ./game { Game }
import ./reach { approached, can_be_robbed, can_reach, can_rob, stepped, theft_after }
import ./theft { Theft }

// The most moves in a plan that the page lists.
pub const longest_plan = 5

// `poses` has the thief as it starts, and then as it is after each step of its approach.
pub data Raid {
  thief: CrabId,
  victim: CrabId,
  approach: List<Step>,
  poses: List<Crab>,
  theft: Theft,
}

// The approach, and then the theft itself.
pub fn Raid.moves(self) -> List<Move> {
  (@approach + [Step.steal(@victim)]).map(step => Move(@thief, step))
}

pub fn Raid.length(self) -> Int { @approach.size + 1 }

pub fn Raid.parties(self) -> (CrabId, CrabId) { (@thief, @victim) }

// The thief as it strikes.
pub fn Raid.stance(self) -> Crab { @poses[@approach.size] }

// All that the thief ends up holding, which counts anything that it drops against it.
fn Raid.haul(self) -> Int { @stance().claws.total() + @theft.prize.size }

type Route { board: Board, steps: List<Step>, poses: List<Crab> }

// For each rival that a crab could rob if nothing else changed, the raid with the fewest moves, and
// of those the one with the best haul.
pub fn raids(board: Board, thief: CrabId, max_moves: Int) -> List<Raid> {
  claim every raid in result { is_quickest(board, thief, max_moves, raid) }

  claim every victim: CrabId {
    if side_of(victim) != side_of(thief) and can_rob(board, thief, victim, max_moves) {
      any raid in result { raid.victim == victim }
    }
  }

  var found = List<Raid>()
  var victims = rivals_in_range(board, thief, max_moves)
  if victims.is_empty() { return found }

  var routes: List<Route> = [Route { board, steps: [], poses: [board.crabs[thief]] }]
  var seen: List<Crab> = [board.crabs[thief]]
  proof frontier_begins(board, thief, routes, seen)
  for length in 1..=max_moves {
    // The routes end at every pose that takes just this many steps to reach.
    invariant is_frontier(board, thief, length - 1, routes, seen)
    invariant every raid in found { is_quickest(board, thief, max_moves, raid) }

    invariant every victim in victims {
      side_of(victim) != side_of(thief) and not can_rob(board, thief, victim, length - 1)
    }

    invariant every victim: CrabId {
      if side_of(victim) != side_of(thief) and can_rob(board, thief, victim, max_moves) {
        victims.has(victim) or any raid in found { raid.victim == victim }
      }
    }

    spec earlier = found
    for at, victim in victims {
      invariant every raid in earlier { found.has(raid) }
      invariant every tried in victims[..at] {
        if can_rob(board, thief, tried, length) {
          any raid in found { raid.victim == tried }
        }
      }

      proof frontier_misses_nothing(board, thief, victim, length - 1, routes, seen)
      if best_strike(routes, thief, victim) is some(best) { found.push(best) }
    }

    victims.retain(victim => not found.any(raid => raid.victim == victim))
    prove every victim in victims { not can_rob(board, thief, victim, length) }
    if victims.is_empty() or length == max_moves { break }

    spec (shorter, seen_before) = (routes, seen)
    routes = extend_all(routes, thief, edit seen)
    proof frontier_advances(board, thief, length - 1, shorter, seen_before, routes, seen)
  }

  found.sorted_by(raid => raid.victim)
}

// The raid robs a rival in time, and takes what it says. No shorter one would rob that rival.
spec fn is_quickest(board: Board, thief: CrabId, max_moves: Int, raid: Raid) -> Bool {
  raid.thief == thief
    and side_of(raid.victim) != side_of(thief)
    and raid.approach.size < max_moves
    and theft_after(board, thief, raid.approach, raid.victim) == raid.theft
    and not can_rob(board, thief, raid.victim, raid.approach.size)
}

// The raids that a side would be open to in its rival's coming turn, if it did no more.
pub fn threats(game: Game, side: Side) -> List<Raid> {
  claim every raid in result {
    side_of(raid.victim) == side and can_be_robbed(game.left_by(side), raid.victim)
  }

  claim every victim: CrabId {
    if can_be_robbed(game.left_by(side), victim) {
      any raid in result { raid.victim == victim }
    }
  }

  next = game.left_by(side)
  if next.is_over() { return [] }
  found = side.rival().crab_ids().flat_map(thief => raids(next.board, thief, next.moves_left))
  prove next.turn != side
  prove every raid in found {
    side_of(raid.thief) != side and is_quickest(next.board, raid.thief, next.moves_left, raid)
  }

  prove every raid in found {
    can_rob(next.board, raid.thief, raid.victim, next.moves_left)
  }

  // This ties one crab's raids on the board to a whole side's turn in the game.
  prove every raid in found { can_be_robbed(next, raid.victim) } by {
    reach.one_thief_is_enough(next, raid.victim)
  }

  prove every thief in side.rival().crab_ids() {
    every raid in raids(next.board, thief, next.moves_left) { found.has(raid) }
  }

  prove every victim: CrabId {
    if can_be_robbed(next, victim) {
      any raid in found { raid.victim == victim }
    }
  } by {
    reach.one_thief_is_enough(next, victim)
  }

  found
}

// Of the threats to a crab if its side made this move and no other, the one with the biggest prize.
pub fn danger_after(game: Game, move: Move) -> Raid? {
  claim (result is not none)
    == (game.after(:move(move)) is some(moved)
      and can_be_robbed(moved.left_by(game.turn), move.crab))
  claim if result is some(raid) and game.after(:move(move)) is some(moved) {
    raid.victim == move.crab and every other in threats(moved, game.turn) {
      other.victim != move.crab or other.theft.prize.size <= raid.theft.prize.size
    }
  }

  next = try game.after(:move(move))
  threats(next, game.turn)
    .filter(raid => raid.victim == move.crab)
    .max_by(raid => raid.theft.prize.size)
}

// This spares the search when a victim is plainly too far away.
fn rivals_in_range(board: Board, thief: CrabId, max_moves: Int) -> List<CrabId> {
  claim every victim in result { side_of(victim) != side_of(thief) }
  claim every victim: CrabId {
    if side_of(victim) != side_of(thief) and can_rob(board, thief, victim, max_moves) {
      result.has(victim) and max_moves >= 1
    }
  } by {
    reach.robbing_needs_range(board, thief, victim, max_moves)
  }

  side_of(thief).rival().crab_ids().filter(id => is_in_range(board, thief, id, max_moves))
}

fn is_in_range(board: Board, thief: CrabId, victim: CrabId, max_moves: Int) -> Bool {
  if board.crabs[thief].is_out() or board.crabs[victim].is_out() { return false }
  board.crabs[thief].cell.distance_to(board.crabs[victim].cell) <= 2 * (max_moves - 1) + 1
}

fn best_strike(routes: [Route], thief: CrabId, victim: CrabId) -> Raid? {
  claim if result is some(raid) {
    raid.thief == thief and raid.victim == victim and any route in routes {
      raid.approach == route.steps
        and theft.attempt(route.board.crabs[thief], route.board.crabs[victim]) == raid.theft
    }
  } else {
    every route in routes {
      theft.attempt(route.board.crabs[thief], route.board.crabs[victim]) is none
    }
  }

  routes.filter_map(route => route.strike(thief, victim)).max_by(raid => raid.haul())
}

fn Route.strike(self, thief: CrabId, victim: CrabId) -> Raid? {
  outcome = try theft.attempt(@board.crabs[thief], @board.crabs[victim])
  Raid { thief, victim, approach: @steps, poses: @poses, theft: outcome }
}

fn extend_all(routes: [Route], thief: CrabId, edit seen: List<Crab>) -> List<Route> {
  claim is_extension(thief, routes, old seen, result, seen)

  var longer = List<Route>()
  for route in routes { longer.append(route.extended(thief, edit seen)) }

  longer
}

// The routes that are one step longer, and lead somewhere new.
fn Route.extended(self, thief: CrabId, edit seen: List<Crab>) -> List<Route> {
  claim every route in result { follows(thief, self, route) }
  claim is_explored(thief, @board, seen)
  claim seen == old seen + result.map(route => route.board.crabs[thief])

  var longer = List<Route>()
  offered = @board.steps(thief)
  for at, step in offered {
    invariant every tried in offered[..at] {
      if stepped(@board, thief, tried) is some(end) { seen.has(end.crabs[thief]) }
    }

    // Either of these would fill the claw that has to stay free.
    if step is :split | :steal(_) { continue }

    next = @board.after(Move(thief, step)) else panic("a step on offer was refused")
    prove stepped(@board, thief, step) == next
    pose = next.crabs[thief]
    if seen.has(pose) { continue }
    seen.push(pose)
    longer.push(Route { board: next, steps: @steps + [step], poses: @poses + [pose] })
  }

  longer
}
