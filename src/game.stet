// One attempt at a palace.
import ./etiquette { fits, is_allowed }
import ./gifts { Hoard }
import ./palace { Palace }
import ./puzzle { Entry, Puzzle, Step, held, is_legal, is_legal_step }
import ./solver

pub type Game { pub readonly palace: Palace, pub readonly history: List<Step> }
  // Everything that the player has ever held came from the start, by the book's exchanges.
  claim is_legal(@palace.puzzle, @palace.puzzle.start, @history)
  // No room has ever overflowed.
  claim every step in @history { fits(step.after, @palace.puzzle.limits) }

pub fn Game.new(palace: Palace) -> Game {
  claim result.palace == palace and result.history.is_empty()

  Game { palace, history: [] }
}

pub fn Game.puzzle(self) -> read Puzzle { @palace.puzzle }

pub fn Game.hoard(self) -> Hoard {
  claim result == held(@palace.puzzle.start, @history, @history.size)
  claim fits(result, @palace.puzzle.limits)

  @history.last()?.after else @palace.puzzle.start
}

pub fn Game.is_won(self) -> Bool {
  claim result == (@hoard().count(@palace.puzzle.wanted) == 1 and @hoard().size() == 1)

  @hoard().is_just(@palace.puzzle.wanted)
}

// Makes an exchange, or fails with the etiquette's Refusal.
pub fn Game.send(edit self, entry: Entry) {
  require entry < @palace.puzzle.book.size
  claim @palace == old @palace
  claim succeeds == is_allowed(@palace.puzzle.book[entry], old @hoard(), @palace.puzzle.limits)
  claim if fails { @history == old @history }
  claim if succeeds { @history == old @history + [Step { entry, after: @hoard() }] }
  claim if succeeds {
    is_legal_step(@palace.puzzle, old @hoard(), Step { entry, after: @hoard() })
  }

  after = @palace.puzzle.book[entry].apply(@hoard(), @palace.puzzle.limits)
  @history.push(Step { entry, after })
}

// Takes back the latest exchange, and returns its entry.
pub fn Game.undo(edit self) -> Entry? {
  claim @palace == old @palace
  claim (result is none) == (old @history).is_empty()
  claim @history == (old @history)[..max(old @history.size - 1, 0)]

  @history.pop()?.entry
}

pub fn Game.restart(edit self) {
  claim @palace == old @palace and @hoard() == @palace.puzzle.start and @history.is_empty()

  @history.clear()
}

// What brings a win closest: an exchange to make, or how many to take back first.
pub type Nudge = send(entry: Entry, remaining: Int) | undo(Int)

// Returns none if the game is won.
pub fn Game.nudge(self) -> Nudge? {
  if solver.shortest_route(@puzzle(), @hoard()) is some(route) {
    return :send((try route.first()).entry, route.size)
  }

  // The start can always be won, so it doesn't need a search.
  kept = @history.find_last_where(step => solver.shortest_route(@puzzle(), step.after) is not none)
  :undo(if kept is some(last) { @history.size - last - 1 } else { @history.size })
}
