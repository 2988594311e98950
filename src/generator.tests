const easy = Recipe { exchanges: 5, shortest: 7, longest: 10, traps: 2, squeezes: 1 }

test "a seed always gives the same palace, and another seed a different one" {
  expect generate(1, easy) == generate(1, easy) and generate(1, easy) != generate(2, easy)
}

test "a palace follows its recipe" {
  palace = generate(each(0..10), easy)
  expect palace.puzzle.book.size == 5 and 7 <= palace.solution.size <= 10
  expect palace.puzzle.start.count(:giraffe) > 0
}

test "the search backward agrees with the solver's search forward" {
  palace = generate(each(0..10), easy)
  expect distances_to_goal(palace.puzzle).get(palace.puzzle.start) == palace.solution.size
}
