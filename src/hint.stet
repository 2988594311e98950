// A hint is a quantity that only one exchange changes. Comparing its value now with its value at
// the goal tells the player how often to make that exchange.
import ./etiquette { Exchange }
import ./gifts { Gift, Hoard }
import ./puzzle { Entry, Puzzle, Step, held, is_legal, wins }
import ./quantity { Quantity, Scale, is_congruent, kept_means_unchanged, times_are_right }

pub data Hint { quantity: Quantity, changer: Entry }

pub spec fn is_true(hint: Hint, book: [Exchange]) -> Bool {
  hint.changer < book.size and every entry in 0..book.size {
    hint.quantity.is_kept_by(book[entry]) == (entry != hint.changer)
  }
}

// Returns none unless exactly one exchange changes the quantity.
pub fn Hint.of(quantity: Quantity, book: [Exchange]) -> Hint? {
  claim if result is some(hint) { hint.quantity == quantity and is_true(hint, book) }

  changer = try book.find_where(exchange => not quantity.is_kept_by(exchange))
  for entry in changer + 1..book.size {
    if not quantity.is_kept_by(book[entry]) { return none }
  }

  Hint { quantity, changer }
}

// Returns the exchanges that the hint names as never changing its quantity.
pub fn Hint.keepers(self, book: [Exchange]) -> List<Entry> {
  claim if is_true(self, book) {
    every entry in result { entry < book.size and @quantity.is_kept_by(book[entry]) }
  }

  claim every entry in 0..book.size { result.has(entry) == (entry != @changer) }

  var entries = List<Entry>()
  for entry in 0..book.size {
    if entry != @changer { entries.push(entry) }
  }

  entries
}

// Returns how many more times any win makes the changing exchange, on the quantity's scale. So for
// `twos`, 1 means an odd number of times. Returns none if the hint shows that there's no win.
pub fn Hint.uses_needed(self, puzzle: Puzzle, hoard: Hoard) -> Int? {
  proved require is_true(self, puzzle.book)
  claim never panics

  gap = @quantity.weight(puzzle.wanted) - @quantity.score(hoard)
  @quantity.scale.times_to_cover(gap, @quantity.shift(puzzle.book[@changer]))
}

spec fn uses(route: [Step], entry: Entry) -> Int { route.count(step => step.entry == entry) }

// The advice is true of every way to win, and a position is only called lost if there's none. The
// advice counts up from `needed`, as in "1, 3, 5... times", so no win may use the exchange less.
pub proof fn advice_is_true(hint: Hint, puzzle: Puzzle, from: Hoard, route: [Step]) {
  require is_true(hint, puzzle.book), wins(puzzle, from, route)
  claim hint.uses_needed(puzzle, from) is some(needed)
    and is_congruent(hint.quantity.scale, needed, uses(route, hint.changer))
    and 0 <= needed <= uses(route, hint.changer)

  only_the_changer_counts(hint, puzzle, from, route, route.size)
  quantity = hint.quantity
  prove quantity.score(held(from, route, route.size)) == quantity.weight(puzzle.wanted)
  times_are_right(
    quantity.scale,
    quantity.weight(puzzle.wanted) - quantity.score(from),
    quantity.shift(puzzle.book[hint.changer]),
    uses(route, hint.changer),
  )
}

proof fn only_the_changer_counts(
  hint: Hint,
  puzzle: Puzzle,
  from: Hoard,
  route: [Step],
  done: Int,
) {
  require is_true(hint, puzzle.book), is_legal(puzzle, from, route), 0 <= done <= route.size
  claim is_congruent(
    hint.quantity.scale,
    hint.quantity.score(held(from, route, done)) - hint.quantity.score(from),
    uses(route[..done], hint.changer) * hint.quantity.shift(puzzle.book[hint.changer]),
  )

  if done > 0 {
    only_the_changer_counts(hint, puzzle, from, route, done - 1)
    step = route[done - 1]
    kept_means_unchanged(
      hint.quantity,
      puzzle.book[step.entry],
      held(from, route, done - 1),
      step.after,
    )
  }
}
