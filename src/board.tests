import ./palace { Palace }
import ./samples { small_puzzle }

test "the board shows every room and exchange" {
  expect draw(Game(Palace(small_puzzle()))).join("\n") == """
    Your palace
      menagerie   [G]    1 of 1  1 giraffe
      garden      [PP]   2 of 2  2 peacocks, 0 fountains
      music room  [...]  0 of 3  0 harps
      pantry      [.]    0 of 1  0 teapots
    The Book of Etiquette (* you can send this now)
    * 1  2 peacocks              ->  1 fountain
      2  1 giraffe + 1 fountain  ->  3 harps
      3  3 harps                 ->  1 teapot
    * 4  1 giraffe               ->  1 teapot
    Wanted: one teapot, and nothing else.
    """
}

test "an exchange that's owned but has no space names the room" {
  var puzzle = small_puzzle()
  puzzle.book[3].reply = Hoard.of([:peacock])
  expect draw(Game(Palace(puzzle)))
    .has("  4  1 giraffe               ->  1 peacock   overflows garden")
}
