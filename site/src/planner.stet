// Finds the ways round a rival's guard. Plans, warnings and the opponent all come from here.
import ./board { Board, CrabId, Move, Side, Step, side_of }
import ./crab { Crab }
import ./game { Game }
import ./theft { Theft }

// The most moves in a plan that the page lists.
pub const longest_plan = 5

// `poses` has the thief as it starts, and then as it is after each step of its approach.
pub data Raid {
  thief: CrabId,
  victim: CrabId,
  approach: List<Step>,
  poses: List<Crab>,
  theft: Theft,
}

// The approach, and then the theft itself.
pub fn Raid.moves(self) -> List<Move> {
  (@approach + [Step.steal(@victim)]).map(step => Move(@thief, step))
}

pub fn Raid.length(self) -> Int { @approach.size + 1 }

pub fn Raid.parties(self) -> (CrabId, CrabId) { (@thief, @victim) }

// The thief as it strikes.
pub fn Raid.stance(self) -> Crab { @poses[@approach.size] }

// All that the thief ends up holding, which counts anything that it drops against it.
fn Raid.haul(self) -> Int { @stance().claws.total() + @theft.prize.size }

type Route { board: Board, steps: List<Step>, poses: List<Crab> }

// For each rival that a crab could rob if nothing else changed, the raid with the fewest moves, and
// of those the one with the best haul.
pub fn raids(board: Board, thief: CrabId, max_moves: Int) -> List<Raid> {
  var found = List<Raid>()
  var victims =
    side_of(thief).rival().crab_ids().filter(id => is_in_range(board, thief, id, max_moves))
  if victims.is_empty() { return found }

  var routes: List<Route> = [Route { board, steps: [], poses: [board.crabs[thief]] }]
  var seen: List<Crab> = [board.crabs[thief]]
  for length in 1..=max_moves {
    for victim in victims {
      strikes = routes.filter_map(route => route.strike(thief, victim))
      if strikes.max_by(raid => raid.haul()) is some(best) { found.push(best) }
    }

    victims.retain(victim => not found.any(raid => raid.victim == victim))
    if victims.is_empty() or length == max_moves { break }
    routes = routes.flat_map(route => route.extended(thief, edit seen))
  }

  found.sorted_by(raid => raid.victim)
}

// The raids that a side would be open to in its rival's coming turn, if it did no more.
pub fn threats(game: Game, side: Side) -> List<Raid> {
  next = game.left_by(side)
  if next.is_over() { return [] }
  side.rival().crab_ids().flat_map(thief => raids(next.board, thief, next.moves_left))
}

// The worst raid that a crab would be open to, if its side made this move and no other.
pub fn danger_after(game: Game, move: Move) -> Raid? {
  next = try game.after(:move(move))
  threats(next, game.turn)
    .filter(raid => raid.victim == move.crab)
    .max_by(raid => raid.theft.prize.size)
}

// This spares the search when a victim is plainly too far away.
fn is_in_range(board: Board, thief: CrabId, victim: CrabId, max_moves: Int) -> Bool {
  if board.crabs[thief].is_out() or board.crabs[victim].is_out() { return false }
  board.crabs[thief].cell.distance_to(board.crabs[victim].cell) <= 2 * (max_moves - 1) + 1
}

fn Route.strike(self, thief: CrabId, victim: CrabId) -> Raid? {
  outcome = try theft.attempt(@board.crabs[thief], @board.crabs[victim])
  Raid { thief, victim, approach: @steps, poses: @poses, theft: outcome }
}

// The routes that are one step longer, and lead somewhere new.
fn Route.extended(self, thief: CrabId, edit seen: List<Crab>) -> List<Route> {
  var longer = List<Route>()
  for step in @board.steps(thief) {
    // Either of these would fill the claw that has to stay free.
    if step is :split | :steal(_) { continue }

    next = @board.after(Move(thief, step)) else panic("a step on offer was refused")
    pose = next.crabs[thief]
    if seen.has(pose) { continue }
    seen.push(pose)
    longer.push(Route { board: next, steps: @steps + [step], poses: @poses + [pose] })
  }

  longer
}
