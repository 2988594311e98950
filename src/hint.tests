import ./samples { small_puzzle, weighing }

test "a quantity that one exchange changes is a hint" {
  puzzle = small_puzzle()
  some(hint) = Hint.of(weighing([(:peacock, 1), (:fountain, 2)], :exact), puzzle.book)
    else panic("only the second exchange changes this")
  expect hint.changer == 1 and hint.keepers(puzzle.book) == [0, 2, 3]
  expect hint.uses_needed(puzzle, puzzle.start) == 1
  expect hint.uses_needed(puzzle, Hoard.of([:harp])) == 0
  expect hint.uses_needed(puzzle, Hoard.of([:peacock])) is none
}

test "the largest weights and counts don't overflow" {
  full = Hoard { counts: [255; 12] }
  puzzle = Puzzle { ..small_puzzle(), book: [Exchange { sent: full, reply: Hoard.of([:teapot]) }] }
  weight = each(i8(-128), i8(127))
  hint = Hint { quantity: Quantity { weights: [weight; 12], scale: :exact }, changer: 0 }
  expect hint.uses_needed(puzzle, full) == 1
}

test "a quantity that no exchange changes, or that two do, isn't one" {
  expect Hint.of(weighing([(each(Gift.peacock, Gift.harp), 1)], :twos), small_puzzle().book) is none
}

test "remainders count the uses in twos and in threes" {
  puzzle = small_puzzle()
  odd = Hint { quantity: weighing([(:giraffe, 1), (:fountain, 1)], :twos), changer: 0 }
  expect odd.uses_needed(Puzzle { ..puzzle, book: puzzle.book[..3] }, puzzle.start) == 1

  thirds = Hint { quantity: weighing([(:peacock, 1)], :threes), changer: 0 }
  expect thirds.uses_needed(puzzle, Hoard.of([:peacock, :peacock])) == 1
  expect thirds.uses_needed(puzzle, Hoard.of([:peacock])) == 2
}
