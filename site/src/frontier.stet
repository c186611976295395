// Why the planner's search misses nothing, though it only follows the first route to each pose.
part of planner

// The longer route is the shorter one and one more step.
spec fn follows(thief: CrabId, shorter: Route, longer: Route) -> Bool {
  longer.steps.last() is some(step)
    and longer.steps == shorter.steps + [step]
    and stepped(shorter.board, thief, step) == longer.board
}

// Every step from this board leads to a pose that has been seen.
spec fn is_explored(thief: CrabId, board: Board, seen: [Crab]) -> Bool {
  every step: Step {
    if stepped(board, thief, step) is some(end) { seen.has(end.crabs[thief]) }
  }
}

// One round of the search has turned `routes` into `longer`, and `seen` into `now_seen`.
spec fn is_extension(
  thief: CrabId,
  routes: [Route],
  seen: [Crab],
  longer: [Route],
  now_seen: [Crab],
) -> Bool {
  (every route in longer {
    any shorter in routes { follows(thief, shorter, route) }
  })
    and (every route in routes { is_explored(thief, route.board, now_seen) })
    and now_seen == seen + longer.map(route => route.board.crabs[thief])
}

// Each route is `depth` steps long, and `seen` has just the poses within that many. Any of those
// that can't be reached sooner is the end of a route.
spec fn is_frontier(
  board: Board,
  thief: CrabId,
  depth: Int,
  routes: [Route],
  seen: [Crab],
) -> Bool {
  opaque
  depth >= 0
    and (every route in routes {
      route.steps.size == depth and approached(board, thief, route.steps) == route.board
    })
    and (every pose: Crab { can_reach(board, thief, depth, pose) == seen.has(pose) })
    and (every pose in seen {
      can_reach(board, thief, depth - 1, pose)
        or any route in routes { route.board.crabs[thief] == pose }
    })
}

proof fn frontier_begins(board: Board, thief: CrabId, routes: [Route], seen: [Crab]) {
  require routes.size == 1,
    routes[0].board == board,
    routes[0].steps.size == 0,
    seen == [board.crabs[thief]]
  claim is_frontier(board, thief, 0, routes, seen)
}

// A theft that first becomes possible at this depth is possible at the end of one of the routes.
proof fn frontier_misses_nothing(
  board: Board,
  thief: CrabId,
  victim: CrabId,
  depth: Int,
  routes: [Route],
  seen: [Crab],
) {
  require is_frontier(board, thief, depth, routes, seen), not can_rob(board, thief, victim, depth)
  claim every route in routes {
    route.steps.size == depth and approached(board, thief, route.steps) == route.board
  }

  claim if can_rob(board, thief, victim, depth + 1) {
    any route in routes {
      theft.attempt(route.board.crabs[thief], route.board.crabs[victim]) is not none
    }
  }

  prove every approach: List<Step> {
    if approach.size <= depth and theft_after(board, thief, approach, victim) is not none {
      any route in routes {
        theft.attempt(route.board.crabs[thief], route.board.crabs[victim]) is not none
      }
    }
  } by {
    if approached(board, thief, approach) is some(end) {
      is_on_frontier_or_behind(board, thief, depth, routes, seen, approach, end)
    }
  }
}

// Two approaches that end in the same pose end on the same board, since nothing else has moved.
proof fn is_on_frontier_or_behind(
  board: Board,
  thief: CrabId,
  depth: Int,
  routes: [Route],
  seen: [Crab],
  approach: [Step],
  end: Board,
) {
  require is_frontier(board, thief, depth, routes, seen),
    approach.size <= depth,
    approached(board, thief, approach) == end
  claim (any route in routes { route.board == end }) or any shorter: List<Step> {
    shorter.size < depth and approached(board, thief, shorter) == end
  }

  reach.approach_is_short(board, thief, approach, end)
  prove every other: List<Step> {
    if approached(board, thief, other) is some(twin) and twin.crabs[thief] == end.crabs[thief] {
      twin == end
    }
  } by {
    if approached(board, thief, other) is some(twin) {
      reach.approach_is_short(board, thief, other, twin)
    }
  }
}

proof fn frontier_advances(
  board: Board,
  thief: CrabId,
  depth: Int,
  routes: [Route],
  seen: [Crab],
  longer: [Route],
  now_seen: [Crab],
) {
  require is_frontier(board, thief, depth, routes, seen),
    is_extension(thief, routes, seen, longer, now_seen)
  claim is_frontier(board, thief, depth + 1, longer, now_seen)

  prove every approach: List<Step> {
    if approach.size <= depth + 1 and approached(board, thief, approach) is some(end) {
      now_seen.has(end.crabs[thief])
    }
  } by {
    if approach.last() is some(last)
        and approached(board, thief, approach[..approach.size - 1]) is some(before)
        and stepped(before, thief, last) is some(after) {
      is_on_frontier_or_behind(
        board,
        thief,
        depth,
        routes,
        seen,
        approach[..approach.size - 1],
        before,
      )
      prove every shorter: List<Step> {
        if shorter.size < depth and approached(board, thief, shorter) == before {
          approached(board, thief, shorter + [last]) == after
            and can_reach(board, thief, depth, after.crabs[thief])
        }
      }
    }
  }
}
