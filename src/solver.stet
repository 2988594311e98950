// Finds the shortest way to win.
import ./gifts { Hoard }
import ./puzzle { Entry, Puzzle, Step }

// How the search first reached a position.
type Arrival { from: Hoard, entry: Entry }

// Returns none if there's no way. The room limits keep the number of positions finite.
pub fn shortest_route(puzzle: Puzzle, from: Hoard) -> List<Step>? {
  var arrivals = Map<Hoard, Arrival>(), waiting = Deque<Hoard>()
  waiting.push_back(from)
  while waiting.pop_front() is some(hoard) {
    if hoard.is_just(puzzle.wanted) { return route_to(hoard, arrivals) }

    for step in puzzle.steps_from(hoard) {
      if step.after == from or arrivals.has(step.after) { continue }
      arrivals[step.after] = Arrival { from: hoard, entry: step.entry }
      waiting.push_back(step.after)
    }
  }

  none
}

// Only the position that the search began from has no arrival.
fn route_to(end: Hoard, arrivals: Map<Hoard, Arrival>) -> List<Step> {
  var route = List<Step>(), hoard = end
  while arrivals.get(hoard) is some(arrival) {
    route.push(Step { entry: arrival.entry, after: hoard })
    hoard = arrival.from
  }

  route.reversed()
}
