import ./english
import ./gifts { Room }
import ./hint_search

test "the tales can all be won, and grow longer" {
  lengths = List.filled_by(tales.all.size, i => chapter(i + 1).palace.solution.size)
  expect lengths == [5, 7, 8, 11, 15, 15, 16, 23]
}

test "invented palaces go short, medium and long in turn" {
  first = each(9, 12, 999)
  expect chapter(first).palace.solution.size is 8..=11
  expect chapter(first + 1).palace.solution.size is 11..=15
  expect chapter(first + 2).palace.solution.size is 16..=22
}

test "every palace has a hint" {
  expect not hint_search.hints_for(chapter(each(1..=20)).palace.puzzle).is_empty()
}

test "the largest number has a palace" { expect chapter(Int.max_value()).palace.solution.size >= 8 }

fn terms(number: Number) -> Text {
  found = chapter(number)
  puzzle = found.palace.puzzle
  var text = "{found.title}, with places {Room.all.map(room => puzzle.limits.limit(room))}\n"
  for exchange in puzzle.book {
    text.add("{english.hoard(exchange.sent)} -> {english.hoard(exchange.reply)}\n")
  }

  text + "from {english.hoard(puzzle.start)} to one {puzzle.wanted.name}"
}

// A palace's number is the player's only way back to it, so mend the code if this fails.
// test/same_palaces.sh does the same for many more.
test "an invented palace is the one that it has always been" {
  expect terms(9) == """
    The Damp Chateau, with places [5, 0, 4, 5, 0]
    a giraffe -> a walrus and a bassoon
    a giraffe and two mirrors -> a bassoon
    two walruses -> a bassoon and a statue
    a harp and a mirror -> two giraffes
    a bassoon and a statue -> a mirror
    from a giraffe, four walruses, a harp, two statues and three mirrors to one bassoon
    """
  expect terms(Int.max_value()) == """
    The Damp Pavilion, with places [3, 0, 3, 3, 0]
    a walrus and a statue -> two giraffes
    a bassoon -> a giraffe
    a harp and a mirror -> a walrus and a bassoon
    two giraffes -> a walrus
    a giraffe and a mirror -> a harp and a bassoon
    three giraffes -> a mirror
    from three giraffes, three bassoons and three statues to one mirror
    """
}
