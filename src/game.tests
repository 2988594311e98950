import ./samples { small_puzzle }

fn after_sending(entries: [Entry]) -> Game {
  var game = Game(Palace(small_puzzle()))
  for entry in entries { game.send(entry) }
  game
}

test "the game is won when only the wanted gift is left" {
  expect after_sending([0, 1, 2]).is_won()
  expect not after_sending([3]).is_won()  // There's a teapot, but the peacocks are still here.
}

test "a refused exchange changes nothing" {
  var game = after_sending([0])
  expect game.send(0) fails :not_owned(:peacock)
  expect game == after_sending([0])
}

test "undo goes back one exchange at a time, and restart goes back to the start" {
  var game = after_sending([0, 1])
  expect game.undo() == 1 and game == after_sending([0])
  game.restart()
  expect game.undo() is none and game.hoard() == small_puzzle().start
}

test "a nudge gives the next exchange, or the way out of a dead end" {
  expect after_sending([]).nudge() == :send(0, 3)
  expect after_sending([0, 3]).nudge() == :undo(1)
  expect after_sending([3, 0]).nudge() == :undo(2)
  expect after_sending([0, 1, 2]).nudge() is none
}
