// Finds the ways round a rival's guard. Plans, warnings and the opponent all come from here.
part frontier

import ./board { Board, CrabId, Move, Side, Step, side_of }
import ./crab { Crab }
import ./game { Game }
import ./reach { approached, can_be_robbed, can_rob, stepped, theft_after, theft_now }
import ./theft { Theft }

// The most moves in a plan that the page lists.
pub const longest_plan = 5

// `poses` has the thief as it is before each move, once any tide has come and gone.
pub data Raid {
  thief: CrabId,
  victim: CrabId,
  approach: List<Step>,
  poses: List<Crab>,
  theft: Theft,
}

// The approach, and then the theft itself.
pub fn Raid.moves(self) -> List<Move> {
  (@approach + [Step.steal(@victim)]).map(step => Move(@thief, step))
}

pub fn Raid.length(self) -> Int { @approach.size + 1 }

pub fn Raid.parties(self) -> (CrabId, CrabId) { (@thief, @victim) }

// The thief as it strikes.
pub fn Raid.stance(self) -> Crab { @poses[@approach.size] }

// All that the thief ends up holding, which counts anything that it drops against it.
fn Raid.haul(self) -> Int { @stance().claws.total() + @theft.prize.size }

type Route { game: Game, steps: List<Step>, poses: List<Crab> }

fn Route.new(game: Game, thief: CrabId) -> Route {
  Route { game, steps: [], poses: [game.board.crabs[thief]] }
}

// For each rival that a crab could rob by making all of its side's moves while the other side stood
// still, the raid with the fewest moves, and of those the one with the best haul.
pub fn raids(game: Game, thief: CrabId, max_moves: Int) -> List<Raid> {
  require side_of(thief) == game.turn
  claim every raid in result { is_quickest(game, thief, max_moves, raid) }

  claim every victim: CrabId {
    if can_rob(game, thief, victim, max_moves) {
      any raid in result { raid.victim == victim }
    }
  }

  // No plan needs a move after the bell.
  claim every raid in result {
    game.kind == :finish or raid.approach.size < reach.moves_before_bell(game)
  } by {
    reach.theft_beats_the_bell(game, thief, raid.approach, raid.victim)
  }

  var found = List<Raid>()
  var victims = rivals_in_range(game, thief, max_moves)
  if victims.is_empty() { return found }

  var routes: List<Route> = [Route(game, thief)]
  for length in 1..=max_moves {
    // The routes end at every game that just this many steps can lead to.
    invariant is_frontier(game, thief, length - 1, routes)
    invariant every raid in found { is_quickest(game, thief, max_moves, raid) }

    invariant every victim in victims {
      side_of(victim) != side_of(thief) and not can_rob(game, thief, victim, length - 1)
    }

    invariant every victim: CrabId {
      if can_rob(game, thief, victim, max_moves) {
        victims.has(victim) or any raid in found { raid.victim == victim }
      }
    }

    spec earlier = found
    for at, victim in victims {
      invariant every raid in earlier { found.has(raid) }
      invariant every tried in victims[..at] {
        if can_rob(game, thief, tried, length) {
          any raid in found { raid.victim == tried }
        }
      }

      proof frontier_misses_nothing(game, thief, victim, length - 1, routes)
      if best_strike(routes, thief, victim) is some(best) { found.push(best) }
    }

    victims.retain(victim => not found.any(raid => raid.victim == victim))
    prove every victim in victims { not can_rob(game, thief, victim, length) }
    if victims.is_empty() or length == max_moves { break }

    spec shorter = routes
    routes = extend_all(routes, thief)
    proof frontier_advances(game, thief, length - 1, shorter, routes)
  }

  found.sorted_by(raid => raid.victim)
}

// The raid robs a rival in time, and takes what it says. No shorter one would rob that rival.
spec fn is_quickest(game: Game, thief: CrabId, max_moves: Int, raid: Raid) -> Bool {
  raid.thief == thief
    and side_of(raid.victim) != side_of(thief)
    and raid.approach.size < max_moves
    and theft_after(game, thief, raid.approach, raid.victim) == raid.theft
    and not can_rob(game, thief, raid.victim, raid.approach.size)
}

// The game that a thief finds after one step of a plan, if the rival stands still.
pub fn after_step(game: Game, thief: CrabId, step: Step) -> Game {
  claim step is :split | :steal(_) or result == stepped(game, thief, step)

  moved = game.after(:move(Move(thief, step))) else panic("a plan's step was refused")
  if moved.turn == game.turn { moved } else { moved.left_by(moved.turn) }
}

// The raids that a side would be open to in its rival's coming turn, if it did no more.
pub fn threats(game: Game, side: Side) -> List<Raid> {
  claim every raid in result {
    side_of(raid.victim) == side and can_be_robbed(game.left_by(side), raid.victim)
  }

  claim every victim: CrabId {
    if can_be_robbed(game.left_by(side), victim) {
      any raid in result { raid.victim == victim }
    }
  }

  // No theft can follow the last turn.
  claim if game.is_last_turn() and side == :indigo { result.is_empty() }

  next = game.left_by(side)
  if next.is_over() { return [] }
  found = side.rival().crab_ids().flat_map(thief => raids(next, thief, next.moves_left))
  prove next.turn != side
  prove every raid in found {
    side_of(raid.thief) != side and is_quickest(next, raid.thief, next.moves_left, raid)
  }

  prove every raid in found { can_be_robbed(next, raid.victim) } by {
    // This ties one crab's raids to a whole side's turn.
    reach.one_thief_is_enough(next, raid.victim)
  }

  prove every thief in side.rival().crab_ids() {
    every raid in raids(next, thief, next.moves_left) { found.has(raid) }
  }

  prove every victim: CrabId {
    if can_be_robbed(next, victim) {
      any raid in found { raid.victim == victim }
    }
  } by {
    reach.one_thief_is_enough(next, victim)
  }

  found
}

// Every raid that the side to move could make in a turn that has just begun. `threats` has only
// each thief's quickest on a victim, though a step round the guard may reach a bigger prize.
pub fn raids_in_turn(game: Game) -> List<Raid> {
  require game.moves_left == 2
  claim every raid in result {
    fits_in_turn(game, raid) and can_be_robbed(game, raid.victim)
  }

  claim every victim: CrabId {
    if can_be_robbed(game, victim) {
      any raid in result { raid.victim == victim }
    }
  }

  claim every thief in game.turn.crab_ids() { has_each_theft(game, thief, result) }

  found = game.turn.crab_ids().flat_map(thief => raids_by(game, thief))
  prove every thief in game.turn.crab_ids() {
    every raid in raids_by(game, thief) { found.has(raid) }
  }

  prove every raid in found { fits_in_turn(game, raid) }
  prove every raid in found { can_be_robbed(game, raid.victim) } by {
    reach.a_raid_is_a_turn(game, raid.thief, raid.approach, raid.victim)
  }

  prove every thief in game.turn.crab_ids() { has_each_theft(game, thief, found) }
  prove every victim: CrabId {
    if can_be_robbed(game, victim) {
      any raid in found { raid.victim == victim }
    }
  } by {
    reach.one_thief_is_enough(game, victim)
  }

  found
}

fn raids_by(game: Game, thief: CrabId) -> List<Raid> {
  require game.moves_left == 2, side_of(thief) == game.turn
  claim every raid in result { fits_in_turn(game, raid) }
  claim has_each_theft(game, thief, result)

  start = Route(game, thief)
  longer = start.extended(thief)
  proof routes_fill_a_turn(game, thief, start, longer)
  routes = [start] + longer
  victims = game.turn.rival().crab_ids()
  var found = List<Raid>()
  for at, victim in victims {
    invariant every raid in found { fits_in_turn(game, raid) }
    invariant every tried in victims[..at] {
      every route in routes {
        if route.theft(thief, tried) is some(haul) {
          any raid in found { raid.victim == tried and raid.theft == haul }
        }
      }
    }

    found.append(strikes(routes, thief, victim))
  }

  found
}

// The raid can be played in one turn, and takes what it says.
pub spec fn fits_in_turn(game: Game, raid: Raid) -> Bool {
  raid.approach.size < 2 and theft_after(game, raid.thief, raid.approach, raid.victim) == raid.theft
}

// Whatever this thief could take in one turn, one of the raids takes.
pub spec fn has_each_theft(game: Game, thief: CrabId, found: [Raid]) -> Bool {
  every victim: CrabId {
    every approach: List<Step> {
      if approach.size < 2 and theft_after(game, thief, approach, victim) is some(haul) {
        any raid in found { raid.victim == victim and raid.theft == haul }
      }
    }
  }
}

// This spares the search when a victim is plainly too far away.
fn rivals_in_range(game: Game, thief: CrabId, max_moves: Int) -> List<CrabId> {
  claim every victim in result { side_of(victim) != side_of(thief) }
  claim every victim: CrabId {
    if can_rob(game, thief, victim, max_moves) { result.has(victim) and max_moves >= 1 }
  } by {
    reach.robbing_needs_range(game, thief, victim, max_moves)
  }

  side_of(thief).rival().crab_ids().filter(id => is_in_range(game.board, thief, id, max_moves))
}

fn is_in_range(board: Board, thief: CrabId, victim: CrabId, max_moves: Int) -> Bool {
  if board.crabs[thief].is_out() or board.crabs[victim].is_out() { return false }
  board.crabs[thief].cell.distance_to(board.crabs[victim].cell) <= 2 * (max_moves - 1) + 1
}

fn best_strike(routes: [Route], thief: CrabId, victim: CrabId) -> Raid? {
  claim if result is some(raid) {
    raid.thief == thief and raid.victim == victim and any route in routes {
      raid.approach == route.steps and route.theft(thief, victim) == raid.theft
    }
  } else {
    every route in routes { route.theft(thief, victim) is none }
  }

  strikes(routes, thief, victim).max_by(raid => raid.haul())
}

fn strikes(routes: [Route], thief: CrabId, victim: CrabId) -> List<Raid> {
  claim every raid in result {
    raid.thief == thief and raid.victim == victim and any route in routes {
      raid.approach == route.steps and route.theft(thief, victim) == raid.theft
    }
  }

  claim every route in routes {
    if route.theft(thief, victim) is some(haul) {
      any raid in result { raid.theft == haul }
    }
  }

  routes.filter_map(route => route.strike(thief, victim))
}

fn Route.strike(self, thief: CrabId, victim: CrabId) -> Raid? {
  Raid { thief, victim, approach: @steps, poses: @poses, theft: try @theft(thief, victim) }
}

fn Route.theft(self, thief: CrabId, victim: CrabId) -> Theft? {
  if @game.has_bell_rung { return none }
  theft.attempt(@game.board.crabs[thief], @game.board.crabs[victim])
}

// Only the first route to each game is followed. A pose that a shorter route has reached is still
// worth coming back to, since the tide moves on.
fn extend_all(routes: [Route], thief: CrabId) -> List<Route> {
  claim is_extension(thief, routes, result)

  var longer = List<Route>(), seen = Set<Game>()
  for route in routes {
    if seen.add(route.game) { longer.append(route.extended(thief)) }
  }

  longer
}

// The routes that are one step longer.
fn Route.extended(self, thief: CrabId) -> List<Route> {
  claim every route in result { follows(thief, self, route) }
  claim is_explored(thief, @game, result)

  var longer = List<Route>()
  if @game.is_over() { return longer }

  offered = @game.board.steps(thief)
  for at, step in offered {
    invariant every tried in offered[..at] {
      if stepped(@game, thief, tried) is some(end) {
        any route in longer { route.game == end }
      }
    }

    // Either of these would fill the claw that has to stay free.
    if step is :split | :steal(_) { continue }

    next = after_step(@game, thief, step)
    pose = next.board.crabs[thief]
    longer.push(Route { game: next, steps: @steps + [step], poses: @poses + [pose] })
  }

  longer
}
