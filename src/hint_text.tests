import ./samples { small_puzzle, weighing }

// This leaves out the dead end, so that more quantities are hints.
fn three_exchanges() -> Puzzle { Puzzle { ..small_puzzle(), book: small_puzzle().book[..3] } }

fn hint_of(terms: [(Gift, i8)], scale: Scale) -> Hint {
  Hint.of(weighing(terms, scale), three_exchanges().book) else panic("that isn't a hint")
}

test "an exact hint" {
  puzzle = three_exchanges()
  found = hint_of([(:peacock, 1), (:fountain, 2)], :exact)
  expect explanation(found, puzzle, puzzle.start)
    == "Count peacocks + 2 x fountains. Exchanges 1 and 3 never change that number. "
      + "Only exchange 2 does: it takes away 2. It's 2 now, and has to end at 0. "
      + "So you need exchange 2 exactly 1 more time."
  expect reminder(found, puzzle, Hoard.of([:harp]))
    == "peacocks + 2 x fountains = 0, so you must leave exchange 2 alone."
  expect reminder(found, puzzle, Hoard.of([:peacock]))
    == "peacocks + 2 x fountains = 1, so you can't win from here."
}

test "an exact hint whose exchange adds to the count" {
  puzzle = three_exchanges()
  found = hint_of([(:fountain, 3), (:giraffe, -3)], :exact)
  expect explanation(found, puzzle, Hoard.of([:giraffe, :giraffe]))
    == "Count 3 x fountains - 3 x giraffes. Exchanges 2 and 3 never change that number. "
      + "Only exchange 1 does: it adds 3. It's -6 now, and has to end at 0. "
      + "So you need exchange 1 exactly 2 more times."
  expect reminder(found, puzzle, Hoard.of([:fountain]))
    == "3 x fountains - 3 x giraffes = 3, so you can't win from here."
}

test "an odd count" {
  puzzle = three_exchanges()
  expect explanation(hint_of([(:giraffe, 1), (:fountain, 1)], :twos), puzzle, puzzle.start)
    == "Count giraffes + fountains. Exchanges 2 and 3 never change whether that's odd or even. "
      + "Only exchange 1 does. It's 1 (odd) now, and has to end at 0 (even). "
      + "So you need exchange 1 another 1, 3, 5... times."
}

test "a negative count has a remainder of 0, 1 or 2" {
  found = hint_of([(:giraffe, -1), (:fountain, 1)], :threes)
  expect reminder(found, three_exchanges(), Hoard.of([:giraffe]))
    == "fountains - giraffes = -1 (remainder 2), so you need exchange 1 another 1, 4, 7... times."
}
