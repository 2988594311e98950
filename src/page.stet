// A palace's page in the ledger, which has all that the player has done there.
import ./campaign
import ./game { Game, Nudge }
import ./hint { Hint, is_true }
import ./hint_search
import ./puzzle { Entry }

pub type Page {
  pub readonly number: campaign.Number,
  pub readonly title: Text,
  pub readonly story: Text,
  pub readonly game: Game,
  pub readonly hints: List<Hint> = [],  // These are the ones that have been revealed.
}
  // Every hint on show is true of the palace that's being played.
  claim every shown in @hints { is_true(shown, @game.palace.puzzle.book) }

pub fn Page.new(number: campaign.Number) -> Page {
  claim result.number == number and result.is_blank()
  claim result.game.palace == campaign.chapter(number).palace

  chapter = campaign.chapter(number)
  Page { number, title: chapter.title, story: chapter.story, game: Game(chapter.palace) }
}

// A blank page is just as it was on first arrival, so it needn't be kept.
pub fn Page.is_blank(self) -> Bool { @game.history.is_empty() and @hints.is_empty() }

// Makes an exchange, or fails with the etiquette's Refusal.
pub fn Page.send(edit self, entry: Entry) {
  require entry < @game.puzzle().book.size, not @game.is_won()

  @game.send(entry)
}

pub fn Page.undo(edit self) -> Entry? { @game.undo() }

pub fn Page.restart(edit self) { @game.restart() }

// Returns the next hint, and how many the palace has in all.
pub fn Page.reveal_hint(edit self) -> (Hint, Size)? {
  require not @game.is_won()

  hints = hint_search.hints_for(@game.puzzle())
  next = try hints.get(@hints.size)
  @hints.push(next)
  (next, hints.size)
}

pub fn Page.nudge(self) -> Nudge? { @game.nudge() }
