import ./gifts { Hoard }
import ./samples { Trio, small_puzzle, tiny_puzzle }
import ./solver

test "every weighting is listed once" {
  all = weightings([:peacock, :harp, :teapot], 2)
  expect all.size == 18 and Set.of(all).size == 18
}

// The peacocks alone would be simpler still, but only the first exchange touches them.
test "the simplest quantity that isn't obvious comes first" {
  first = hints_for(small_puzzle())[0]
  expect first.changer == 1 and first.quantity.scale == :threes
  expect Gift.all.map(gift => first.quantity.weight(gift)) == [0, 0, 0, 1, -1, 0, 0, 0, 0, 0, 0, 0]
}

test "a remainder that's already right gives way to an exact count" {
  puzzle = Puzzle { ..small_puzzle(), start: Hoard.of([:harp, :harp, :harp]) }
  first = hints_for(puzzle)[0]
  expect first.changer == 1 and first.quantity.scale == :exact
}

test "hints agree with what the solver does" (book: List<(Trio, Trio)>, start: Trio) {
  puzzle = tiny_puzzle(book.first_items(4), start)
  route = solver.shortest_route(puzzle, puzzle.start) else return
  for found in hints_for(puzzle) {
    uses = route.count(step => step.entry == found.changer)
    expect found.uses_needed(puzzle, puzzle.start) == found.quantity.scale.reduce(uses)
  }
}
