// A puzzle's terms, and what it means to solve it.
import ./etiquette { Exchange, Limits, fits, is_allowed, is_outcome }
import ./gifts { Gift, Hoard }

// An exchange's position in the book. The player sees these counted from 1.
pub type Entry = Size

pub data Puzzle { limits: Limits, book: List<Exchange>, start: Hoard, wanted: Gift }

// One exchange, and what the palace holds after it.
pub data Step { entry: Entry, after: Hoard }

// Returns the exchanges that could be made now.
pub fn Puzzle.steps_from(self, hoard: Hoard) -> List<Step> {
  claim every step in result { is_legal_step(self, hoard, step) }
  claim every step: Step {
    if is_legal_step(self, hoard, step) { result.has(step) }
  }

  var steps = List<Step>()
  for entry, exchange in @book {
    invariant every step: Step {
      if step.entry < entry and is_legal_step(self, hoard, step) { steps.has(step) }
    }

    after = exchange.apply(hoard, @limits) catch _refusal { continue }
    steps.push(Step { entry, after })
  }

  steps
}

// Returns the gifts that play a part in this puzzle.
pub fn Puzzle.gifts(self) -> List<Gift> {
  Gift.all.filter(gift => {
    gift == @wanted
      or @start.count(gift) > 0
      or @book.any(exchange => exchange.sent.count(gift) > 0 or exchange.reply.count(gift) > 0)
  })
}

// Replays a route from the start. The search is proved, so only its tests call this. The claim also
// checks that `wins`, which so many other claims rest on, means what a plain replay does.
pub fn Puzzle.is_solved_by(self, route: [Step]) -> Bool {
  claim result == (fits(@start, @limits) and wins(self, @start, route))

  var hoard = @start
  for done, step in route {
    invariant hoard == held(@start, route, done) and is_legal(self, @start, route[..done])

    exchange = @book.get(step.entry) else return false
    hoard = exchange.apply(hoard, @limits) catch _refusal { return false }
    if hoard != step.after { return false }
  }

  @limits.can_hold(@start) and hoard.is_just(@wanted)
}

// What the palace holds after the first `done` steps of a route.
pub spec fn held(from: Hoard, route: [Step], done: Int) -> Hoard {
  if 0 < done <= route.size { route[done - 1].after } else { from }
}

pub spec fn is_legal_step(puzzle: Puzzle, before: Hoard, step: Step) -> Bool {
  step.entry < puzzle.book.size
    and is_allowed(puzzle.book[step.entry], before, puzzle.limits)
    and is_outcome(puzzle.book[step.entry], before, step.after)
}

pub spec fn is_legal(puzzle: Puzzle, from: Hoard, route: [Step]) -> Bool {
  every i in 0..route.size { is_legal_step(puzzle, held(from, route, i), route[i]) }
}

pub spec fn wins(puzzle: Puzzle, from: Hoard, route: [Step]) -> Bool {
  is_legal(puzzle, from, route) and held(from, route, route.size).is_just(puzzle.wanted)
}

pub spec fn is_shortest_win(puzzle: Puzzle, from: Hoard, route: [Step]) -> Bool {
  wins(puzzle, from, route) and every other: List<Step> {
    if wins(puzzle, from, other) { route.size <= other.size }
  }
}

pub spec fn is_dead_end(puzzle: Puzzle, hoard: Hoard) -> Bool {
  every route: List<Step> { not wins(puzzle, hoard, route) }
}
