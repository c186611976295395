// Why the planner's search misses nothing, though it only follows the first route to each game.
part of planner

// The longer route is the shorter one and one more step.
spec fn follows(thief: CrabId, shorter: Route, longer: Route) -> Bool {
  longer.steps.last() is some(step)
    and longer.steps == shorter.steps + [step]
    and stepped(shorter.game, thief, step) == longer.game
}

// Every step from this game leads to the end of one of the routes.
spec fn is_explored(thief: CrabId, game: Game, routes: [Route]) -> Bool {
  every step: Step {
    if stepped(game, thief, step) is some(end) {
      any route in routes { route.game == end }
    }
  }
}

// One round of the search has turned `routes` into `longer`.
spec fn is_extension(thief: CrabId, routes: [Route], longer: [Route]) -> Bool {
  (every route in longer {
    any shorter in routes { follows(thief, shorter, route) }
  }) and every route in routes { is_explored(thief, route.game, longer) }
}

// Each route is `depth` steps long, and every approach of that length ends where one of them does.
spec fn is_frontier(game: Game, thief: CrabId, depth: Int, routes: [Route]) -> Bool {
  opaque
  depth >= 0
    and (every route in routes {
      route.steps.size == depth and approached(game, thief, route.steps) == route.game
    })
    and every approach: List<Step> {
      if approach.size == depth and approached(game, thief, approach) is some(end) {
        any route in routes { route.game == end }
      }
    }
}

// A theft that first becomes possible at this depth is possible at the end of one of the routes.
proof fn frontier_misses_nothing(
  game: Game,
  thief: CrabId,
  victim: CrabId,
  depth: Int,
  routes: [Route],
) {
  require is_frontier(game, thief, depth, routes), not can_rob(game, thief, victim, depth)
  require side_of(thief) == game.turn, side_of(victim) != game.turn
  claim every route in routes {
    route.steps.size == depth and approached(game, thief, route.steps) == route.game
  }

  claim every route in routes {
    route.theft(thief, victim) == theft_now(route.game, thief, victim)
  } by {
    reach.approach_keeps_the_turn(game, thief, route.steps, route.game)
  }

  claim if can_rob(game, thief, victim, depth + 1) {
    any route in routes { theft_now(route.game, thief, victim) is not none }
  }
}

proof fn frontier_advances(
  game: Game,
  thief: CrabId,
  depth: Int,
  routes: [Route],
  longer: [Route],
) {
  require is_frontier(game, thief, depth, routes), is_extension(thief, routes, longer)
  claim is_frontier(game, thief, depth + 1, longer)
}

// The start and the routes of one step are all the approaches that leave a move for the theft.
proof fn routes_fill_a_turn(game: Game, thief: CrabId, start: Route, longer: [Route]) {
  require side_of(thief) == game.turn, start.game == game, start.steps.size == 0
  require (every route in longer { follows(thief, start, route) }), is_explored(thief, game, longer)
  claim every route in [start] + longer {
    route.steps.size < 2 and every victim in game.turn.rival().crab_ids() {
      route.theft(thief, victim) == theft_after(game, thief, route.steps, victim)
    }
  } by {
    prove approached(game, thief, route.steps) == route.game
    reach.approach_keeps_the_turn(game, thief, route.steps, route.game)
  }

  claim every victim: CrabId {
    every approach: List<Step> {
      if approach.size < 2 and theft_after(game, thief, approach, victim) is some(haul) {
        side_of(victim) != game.turn
          and any route in [start] + longer { route.theft(thief, victim) == haul }
      }
    }
  } by {
    if approach.last() is some(step) {
      prove approached(game, thief, approach) == stepped(game, thief, step)
    }
  }
}
