// One attempt at a palace.
import ./etiquette { fits, is_allowed }
import ./gifts { Hoard }
import ./palace { Palace }
import ./puzzle {
  Entry, Puzzle, Step, held, is_dead_end, is_legal, is_legal_step, is_shortest_win, wins,
}
import ./solver

pub type Game { pub readonly palace: Palace, pub readonly history: List<Step> }
  // Everything that the player has ever held came from the start, by the book's exchanges.
  claim is_legal(@palace.puzzle, @palace.puzzle.start, @history)
  // No room has ever overflowed.
  claim every step in @history { fits(step.after, @palace.puzzle.limits) }

pub fn Game.new(palace: Palace) -> Game {
  claim result.palace == palace and result.history.is_empty()

  Game { palace, history: [] }
}

pub fn Game.puzzle(self) -> read Puzzle { @palace.puzzle }

pub fn Game.hoard(self) -> Hoard {
  claim result == held(@palace.puzzle.start, @history, @history.size)
  claim fits(result, @palace.puzzle.limits)

  @history.last()?.after else @palace.puzzle.start
}

pub fn Game.is_won(self) -> Bool {
  claim result == (@hoard().count(@palace.puzzle.wanted) == 1 and @hoard().size() == 1)

  @hoard().is_just(@palace.puzzle.wanted)
}

// Makes an exchange, or fails with the etiquette's Refusal.
pub fn Game.send(edit self, entry: Entry) {
  require entry < @palace.puzzle.book.size
  claim @palace == old @palace
  claim succeeds == is_allowed(@palace.puzzle.book[entry], old @hoard(), @palace.puzzle.limits)
  claim if fails { @history == old @history }
  claim if succeeds { @history == old @history + [Step { entry, after: @hoard() }] }
  claim if succeeds {
    is_legal_step(@palace.puzzle, old @hoard(), Step { entry, after: @hoard() })
  }

  after = @palace.puzzle.book[entry].apply(@hoard(), @palace.puzzle.limits)
  @history.push(Step { entry, after })
}

// Takes back the latest exchange, and returns its entry.
pub fn Game.undo(edit self) -> Entry? {
  claim @palace == old @palace
  claim (result is none) == (old @history).is_empty()
  claim @history == (old @history)[..max(old @history.size - 1, 0)]

  @history.pop()?.entry
}

pub fn Game.restart(edit self) {
  claim @palace == old @palace and @hoard() == @palace.puzzle.start and @history.is_empty()

  @history.clear()
}

// What brings a win closest: an exchange to make, or how many to take back first.
pub type Nudge = send(entry: Entry, remaining: Int) | undo(Int)

// Returns none if the game is won.
pub fn Game.nudge(self) -> Nudge? {
  claim (result is none) == @is_won()

  // The exchange begins a shortest win from here, which is as long as the nudge says.
  claim if result is some(:send(entry, remaining)) {
    any route: List<Step> {
      is_shortest_win(@puzzle(), @hoard(), route)
        and route.size == remaining
        and route.first()?.entry == entry
    }
  }

  // There's a way to win after undoing that many, and none now or after undoing fewer.
  claim if result is some(:undo(count)) {
    1 <= count <= @history.size
      and not is_dead_end(@puzzle(), @hoard_after_undoing(count))
      and every fewer in 0..count { is_dead_end(@puzzle(), @hoard_after_undoing(fewer)) }
  }

  // A game that's won is one whose shortest win takes no more exchanges.
  prove @is_won() == wins(@puzzle(), @hoard(), List<Step>())
  if solver.shortest_route(@puzzle(), @hoard()) is some(route) {
    return :send((try route.first()).entry, route.size)
  }

  for count in 1..@history.size {
    // Undoing any fewer would still leave a dead end.
    invariant every fewer in 0..count { is_dead_end(@puzzle(), @hoard_after_undoing(fewer)) }

    earlier = @history[@history.size - count - 1].after
    if solver.shortest_route(@puzzle(), earlier) is not none { return :undo(count) }
  }

  // The start can always be won, so it doesn't need a search.
  :undo(@history.size)
}

spec fn Game.hoard_after_undoing(self, count: Int) -> Hoard {
  held(@palace.puzzle.start, @history, @history.size - count)
}
