// Why the search finds a shortest win. Any win has to pass through a position that's still waiting,
// and none of those is nearer than the first.
part of solver

spec fn is_reached(from: Hoard, arrivals: Arrivals, hoard: Hoard) -> Bool {
  hoard == from or arrivals.has(hoard)
}

spec fn is_within(distance: Int, from: Hoard, arrivals: Arrivals, hoard: Hoard) -> Bool {
  is_reached(from, arrivals, hoard) and distance_to(hoard, arrivals) <= distance
}

// Each arrival is a legal exchange from a position that's one nearer to where the search began.
spec fn leads_back(puzzle: Puzzle, from: Hoard, arrivals: Arrivals) -> Bool {
  not arrivals.has(from) and every hoard: Hoard {
    if arrivals.get(hoard) is some(arrival) {
      is_reached(from, arrivals, arrival.from)
        and is_legal_step(puzzle, arrival.from, Step { entry: arrival.entry, after: hoard })
        and arrival.distance == distance_to(arrival.from, arrivals) + 1
    }
  }
}

// The positions wait in order of distance, and nothing has been reached that's more than one
// exchange further than the first.
spec fn is_nearest_first(from: Hoard, arrivals: Arrivals, waiting: [Hoard]) -> Bool {
  (every hoard in waiting { is_reached(from, arrivals, hoard) })
    and (every j in 0..waiting.size {
      every i in 0..j {
        distance_to(waiting[i], arrivals) <= distance_to(waiting[j], arrivals)
      }
    })
    and (every hoard: Hoard {
      if waiting.size > 0 {
        distance_to(hoard, arrivals) <= distance_to(waiting[0], arrivals) + 1
      }
    })
}

// A position has been explored if it's no win, and every exchange from it has been tried.
spec fn is_explored(puzzle: Puzzle, from: Hoard, arrivals: Arrivals, hoard: Hoard) -> Bool {
  not hoard.is_just(puzzle.wanted) and every step: Step {
    if is_legal_step(puzzle, hoard, step) {
      is_within(distance_to(hoard, arrivals) + 1, from, arrivals, step.after)
    }
  }
}

spec fn is_explored_except(
  puzzle: Puzzle,
  from: Hoard,
  arrivals: Arrivals,
  waiting: [Hoard],
) -> Bool {
  every hoard: Hoard {
    if is_reached(from, arrivals, hoard) {
      waiting.has(hoard) or is_explored(puzzle, from, arrivals, hoard)
    }
  }
}

proof fn no_win_is_nearer(puzzle: Puzzle, from: Hoard, arrivals: Arrivals, waiting: [Hoard]) {
  require not arrivals.has(from), is_nearest_first(from, arrivals, waiting)
  require is_explored_except(puzzle, from, arrivals, waiting)
  claim every route: List<Step> {
    if wins(puzzle, from, route) {
      waiting.size > 0 and distance_to(waiting[0], arrivals) <= route.size
    }
  } by {
    stays_explored(puzzle, from, arrivals, waiting, route, route.size)
  }
}

// A route keeps to explored positions until it has gone as far as the first that's waiting.
proof fn stays_explored(
  puzzle: Puzzle,
  from: Hoard,
  arrivals: Arrivals,
  waiting: [Hoard],
  route: [Step],
  done: Int,
) {
  require not arrivals.has(from), is_nearest_first(from, arrivals, waiting)
  require is_explored_except(puzzle, from, arrivals, waiting)
  require is_legal(puzzle, from, route), 0 <= done <= route.size
  require waiting.size == 0 or done < distance_to(waiting[0], arrivals)
  claim is_within(done, from, arrivals, held(from, route, done))
  claim is_explored(puzzle, from, arrivals, held(from, route, done))

  if done > 0 {
    stays_explored(puzzle, from, arrivals, waiting, route, done - 1)
  }
}
