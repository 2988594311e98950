// Finds the shortest way to win.
//
// Its choice among equally short routes is frozen, since the generator judges a draft by that one.
part proofs/solver

import ./gifts { Hoard }
import ./puzzle {
  Entry, Puzzle, Step, held, is_dead_end, is_legal, is_legal_step, is_shortest_win, wins,
}

// How the search first reached a position, and how many exchanges that took in all.
type Arrival { from: Hoard, entry: Entry, distance: Size }

// Only the position that the search began from has no arrival.
type Arrivals = Map<Hoard, Arrival>

// Returns none if there's no way. The room limits keep the number of positions finite.
pub fn shortest_route(puzzle: Puzzle, from: Hoard) -> List<Step>? {
  claim if result is some(route) { is_shortest_win(puzzle, from, route) }
  claim (result is none) == is_dead_end(puzzle, from)

  var arrivals = Arrivals(), waiting = Deque<Hoard>()
  waiting.push_back(from)
  while waiting.pop_front() is some(hoard) {
    invariant leads_back(puzzle, from, arrivals)
    invariant is_nearest_first(from, arrivals, waiting.items())
    invariant is_explored_except(puzzle, from, arrivals, waiting.items())

    if hoard.is_just(puzzle.wanted) {
      proof no_win_is_nearer(puzzle, from, arrivals, [hoard] + waiting.items())
      return route_to(hoard, arrivals, proof_only(puzzle), proof_only(from))
    }

    distance = distance_to(hoard, arrivals) + 1
    steps = puzzle.steps_from(hoard)
    for done, step in steps {
      invariant leads_back(puzzle, from, arrivals)
      invariant distance == distance_to(hoard, arrivals) + 1
      invariant is_nearest_first(from, arrivals, [hoard] + waiting.items())
      invariant is_explored_except(puzzle, from, arrivals, [hoard] + waiting.items())
      invariant every tried in steps[..done] { is_within(distance, from, arrivals, tried.after) }

      if step.after == from or arrivals.has(step.after) { continue }
      arrivals[step.after] = Arrival { from: hoard, entry: step.entry, distance }
      waiting.push_back(step.after)
    }
  }

  proof no_win_is_nearer(puzzle, from, arrivals, [])
  none
}

fn distance_to(hoard: Hoard, arrivals: Arrivals) -> Size { arrivals.get(hoard)?.distance else 0 }

fn route_to(
  end: Hoard,
  arrivals: Arrivals,
  puzzle: ProofOnly<Puzzle>,
  from: ProofOnly<Hoard>,
) -> List<Step> {
  proved require leads_back(puzzle, from, arrivals), is_reached(from, arrivals, end)
  claim is_legal(puzzle, from, result) and held(from, result, result.size) == end
  claim result.size == distance_to(end, arrivals)

  var route = List<Step>(), hoard = end
  while arrivals.get(hoard) is some(arrival) {
    invariant is_reached(from, arrivals, hoard)
    invariant route.size + distance_to(hoard, arrivals) == distance_to(end, arrivals)
    invariant is_legal(puzzle, hoard, route.reversed())
    invariant held(hoard, route.reversed(), route.size) == end

    route.push(Step { entry: arrival.entry, after: hoard })
    hoard = arrival.from
  }

  route.reversed()
}
