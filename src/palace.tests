import ./etiquette { Limits }
import ./samples { exchange, small_puzzle }

test "a solvable puzzle makes a palace" { expect Palace(small_puzzle()).solution.size == 3 }

test "a puzzle that could only be won in larger rooms is refused" {
  limits = Limits.of([(:menagerie, 1), (:garden, 2), (:music_room, 2), (:pantry, 1)])
  expect Palace(Puzzle { ..small_puzzle(), limits }) fails :unsolvable
}

test "a puzzle that starts with an overflowing room is refused" {
  limits = Limits.of([(:menagerie, 1), (:garden, 1), (:music_room, 3), (:pantry, 1)])
  expect Palace(Puzzle { ..small_puzzle(), limits }) fails :overfull
}

test "a book with two replies to the same gifts is refused" {
  var puzzle = small_puzzle()
  puzzle.book.push(exchange([:giraffe], [:harp]))
  expect Palace(puzzle) fails :ambiguous_book
}
