import ./hint_search

test "the tales can all be won, and grow longer" {
  lengths = List.filled_by(tales.all.size, i => chapter(i + 1).palace.solution.size)
  expect lengths == [5, 7, 8, 11, 15, 15, 16, 23]
}

test "every palace has a hint" {
  expect not hint_search.hints_for(chapter(each(1..=20)).palace.puzzle).is_empty()
}

test "the largest number has a palace" { expect chapter(Int.max_value()).palace.solution.size >= 8 }
