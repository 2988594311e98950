import ./samples { Trio, small_puzzle, tiny_puzzle }

// Tries every exchange from every position so far, until a round adds nothing.
fn fewest_exchanges(puzzle: Puzzle) -> Int? {
  var reached = Set.of([puzzle.start]), rounds = 0
  while not reached.has(Hoard.of([puzzle.wanted])) {
    before = reached.keys()
    for hoard in before {
      for exchange in puzzle.book {
        reached.add(exchange.apply(hoard, puzzle.limits) catch _refusal { continue })
      }
    }

    if reached.size == before.size { return none }
    rounds += 1
  }

  rounds
}

test "it finds the one way to win" {
  puzzle = small_puzzle()
  expect shortest_route(puzzle, puzzle.start) is some(route)
    and route.map(step => step.entry) == [0, 1, 2]
}

test "a dead end has no route, and a win has an empty one" {
  expect shortest_route(small_puzzle(), Hoard.of([:fountain, :teapot])) is none
  expect shortest_route(small_puzzle(), Hoard.of([:teapot])) is some([])
}

test "it agrees with a plain search" (book: List<(Trio, Trio)>, start: Trio) {
  puzzle = tiny_puzzle(book, start)
  route = shortest_route(puzzle, puzzle.start)
  expect route?.size == fewest_exchanges(puzzle)
  if route is some(steps) { expect puzzle.is_solved_by(steps) }
}
