// A puzzle that's fit to be played. Only this module can make one.
import ./etiquette { Exchange, fits }
import ./puzzle { Puzzle, Step, is_dead_end, is_shortest_win }
import ./solver

pub type Palace { pub readonly puzzle: Puzzle, pub readonly solution: List<Step> }
  // Every palace has a solution within its room limits, and it can't be done in fewer exchanges.
  claim fits(@puzzle.start, @puzzle.limits) and is_shortest_win(@puzzle, @puzzle.start, @solution)
  // Etiquette fixes the reply: the same gifts never have two entries in the book.
  claim has_fixed_replies(@puzzle.book)

pub type Flaw = ambiguous_book | overfull | unsolvable

pub fn Palace.new(puzzle: Puzzle) -> Palace {
  claim if succeeds { result.puzzle == puzzle }
  claim succeeds
    == (has_fixed_replies(puzzle.book)
      and fits(puzzle.start, puzzle.limits)
      and not is_dead_end(puzzle, puzzle.start))

  if not has_fixed_replies(puzzle.book) { fail Flaw.ambiguous_book }
  if not puzzle.limits.can_hold(puzzle.start) { fail Flaw.overfull }
  solution = solver.shortest_route(puzzle, puzzle.start) else fail Flaw.unsolvable
  Palace { puzzle, solution }
}

fn has_fixed_replies(book: [Exchange]) -> Bool {
  every i in 0..book.size {
    every j in 0..i { book[i].sent != book[j].sent }
  }
}
