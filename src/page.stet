// A palace's page in the ledger, which has all that the player has done there.
import ./campaign
import ./game { Game, Nudge }
import ./hint { Hint, is_true }
import ./hint_search
import ./puzzle { Entry }
import ./win { Help, Win }

pub type Page {
  pub readonly number: campaign.Number,
  pub readonly title: Text,
  pub readonly story: Text,
  pub readonly game: Game,
  pub readonly hints: List<Hint> = [],  // These are the ones that have been revealed.
  pub readonly was_nudged: Bool = false,
  pub readonly best: Win? = none,
}
  // Every hint on show is true of the palace that's being played.
  claim every shown in @hints { is_true(shown, @game.palace.puzzle.book) }

pub fn Page.new(number: campaign.Number) -> Page {
  claim result.number == number and result.is_blank()
  claim result.game.palace == campaign.chapter(number).palace

  chapter = campaign.chapter(number)
  Page { number, title: chapter.title, story: chapter.story, game: Game(chapter.palace) }
}

// A blank page is just as it was on first arrival, so it needn't be kept.
pub fn Page.is_blank(self) -> Bool {
  @game.history.is_empty() and @hints.is_empty() and not @was_nudged and @best is none
}

fn Page.help(self) -> Help {
  if @was_nudged { :nudges } else if @hints.is_empty() { :unaided } else { :hints }
}

// Returns none unless the attempt stands won.
pub fn Page.this_win(self) -> Win? {
  if @game.is_won() { Win { route: @game.history, help: @help() } } else { none }
}

// Makes an exchange, or fails with the etiquette's Refusal.
pub fn Page.send(edit self, entry: Entry) {
  require entry < @game.puzzle().book.size, not @game.is_won()

  @game.send(entry)
  won = @this_win() else return
  if @best is some(best) and not won.is_better_than(best) { return }
  @best = won
}

pub fn Page.undo(edit self) -> Entry? { @game.undo() }

pub fn Page.restart(edit self) { @game.restart() }

pub fn Page.begin_afresh(edit self) {
  @game.restart()
  @hints.clear()
  @was_nudged = false
}

// Returns the next hint, and how many the palace has in all.
pub fn Page.reveal_hint(edit self) -> (Hint, Size)? {
  require not @game.is_won()

  hints = hint_search.hints_for(@game.puzzle())
  next = try hints.get(@hints.size)
  @hints.push(next)
  (next, hints.size)
}

// Returns none if the game is won, and then it isn't help.
pub fn Page.nudge(edit self) -> Nudge? {
  nudge = try @game.nudge()
  @was_nudged = true
  nudge
}
