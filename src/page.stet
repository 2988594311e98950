// A palace's page in the ledger, which has all that the player has done there.
import ./campaign
import ./game { Game, Nudge }
import ./hint { Hint, is_true }
import ./hint_search
import ./ledger { Foul, SavedPage, SavedWin }
import ./palace { Palace }
import ./puzzle { Entry, Puzzle, Step, held, is_legal, wins }
import ./win { Help, Win, is_no_worse }

pub type Page {
  pub readonly number: campaign.Number,
  pub readonly title: Text,
  pub readonly story: Text,
  pub readonly game: Game,
  pub readonly hints: List<Hint> = [],  // These are the ones that have been revealed.
  pub readonly was_nudged: Bool = false,
  pub readonly recalled_help: Help? = none,  // Seeing the best win brought this back.
  pub readonly best: Win? = none,
}
  // Every hint on show is true of the palace that's being played.
  claim every shown in @hints { is_true(shown, @game.palace.puzzle.book) }
  // They're the palace's first hints, so a ledger need only count them.
  claim @hints.is_empty() or @hints.is_prefix_of(hint_search.hints_for(@game.palace.puzzle))
  // The page is of its own number's palace.
  claim @game.palace == campaign.chapter(@number).palace
  claim @title == campaign.chapter(@number).title and @story == campaign.chapter(@number).story
  claim stops_at_a_win(@game)
  // The best win does win this palace, and the win on show is never better.
  claim if @best is some(best) {
    wins(@game.palace.puzzle, @game.palace.puzzle.start, best.route)
  }
  claim if @game.is_won() and not @game.history.is_empty() {
    is_no_worse(@best, Win {
      route: @game.history,
      help: help_from(@hints, @was_nudged, @recalled_help),
    })
  }
  claim if @recalled_help is some(recalled) { recalled != :unaided and @best?.help == recalled }

pub fn Page.new(number: campaign.Number) -> Page {
  claim result.number == number and result.game.history.is_empty() and result.hints.is_empty()
  claim not result.was_nudged and result.recalled_help is none and result.best is none

  chapter = campaign.chapter(number)
  Page { number, title: chapter.title, story: chapter.story, game: Game(chapter.palace) }
}

// A blank page is just as it was on first arrival, so it needn't be kept.
pub fn Page.is_blank(self) -> Bool {
  claim if Page.new(@number) returns untouched { result == (self == untouched) }

  @game.history.is_empty() and @hints.is_empty() and not @was_nudged and @best is none
}

fn help_from(hints: [Hint], was_nudged: Bool, recalled: Help?) -> Help {
  if was_nudged or recalled is some(:nudges) { return :nudges }
  if not hints.is_empty() or recalled is some(:hints) { :hints } else { :unaided }
}

// This is the help that a win of this attempt would show.
pub fn Page.help(self) -> Help { help_from(@hints, @was_nudged, @recalled_help) }

// Returns none unless the attempt stands won.
pub fn Page.this_win(self) -> Win? {
  claim (result is not none) == @game.is_won()
  claim if result is some(won) {
    won.route == @game.history
      and (won.help is :nudges) == (@was_nudged or @recalled_help is some(:nudges))
      and (won.help is :unaided)
        == (@hints.is_empty() and not @was_nudged and @recalled_help is none)
  }

  if @game.is_won() { Win { route: @game.history, help: @help() } } else { none }
}

// Makes an exchange, or fails with the etiquette's Refusal.
pub fn Page.send(edit self, entry: Entry) {
  require entry < @game.puzzle().book.size, not @game.is_won()

  @game.send(entry)
  if not @game.is_won() { return }
  won = Win { route: @game.history, help: help_from(@hints, @was_nudged, @recalled_help) }
  if won.beats(@best) { @best = won }
}

pub fn Page.undo(edit self) -> Entry? { @game.undo() }

pub fn Page.restart(edit self) { @game.restart() }

pub fn Page.begin_afresh(edit self) {
  @game.restart()
  @hints.clear()
  @was_nudged = false
  @recalled_help = none
}

// Returns the next hint, and how many the palace has in all.
pub fn Page.reveal_hint(edit self) -> (Hint, Size)? {
  require not @game.is_won()

  // No hint is given off the record.
  claim if result is some((given, _)) { @hints == old @hints + [given] }

  hints = hint_search.hints_for(@game.puzzle())
  next = try hints.get(@hints.size)
  @hints.push(next)
  (next, hints.size)
}

// Returns none if the game is won, and then it isn't help.
pub fn Page.nudge(edit self) -> Nudge? {
  claim result == @game.nudge()

  // No nudge is given off the record, even one that only says to undo.
  claim result is none or @was_nudged

  nudge = try @game.nudge()
  @was_nudged = true
  nudge
}

// Returns the best win, to be shown. Its help then counts again, even if `afresh` had cleared it.
pub fn Page.recall_best(edit self) -> Win? {
  claim result == old @best and @best == old @best and @game == old @game
  claim if result is some(shown) {
    wins(@game.palace.puzzle, @game.palace.puzzle.start, shown.route)
  }

  // Copying the win that's shown can't pass for a better one.
  claim if result is some(shown) {
    is_no_worse(shown, Win { ..shown, help: help_from(@hints, @was_nudged, @recalled_help) })
  }

  best = try @best
  if best.help.rank() > @help().rank() { @recalled_help = best.help }
  best
}

pub fn Page.saved(self) -> SavedPage {
  SavedPage {
    number: @number,
    sent: numbers_of(@game.history),
    hints: @hints.size,
    was_nudged: @was_nudged,
    recalled_help: @recalled_help,
    best: @best.map(best => SavedWin { sent: numbers_of(best.route), help: best.help }),
  }
}

fn numbers_of(route: [Step]) -> List<Int> { route.map(step => step.entry + 1) }

// Fails with a Foul unless play could have left this page.
pub fn Page.restore(saved: SavedPage) -> Page {
  claim if succeeds { result.saved() == saved }

  blank = Page(saved.number)
  palace = blank.game.palace
  game = replay(palace, saved.sent)

  var hints = List<Hint>()
  if saved.hints > 0 { hints = hint_search.hints_for(palace.puzzle) }
  if saved.hints > hints.size { fail Foul.extra_hints }
  hints.truncate(saved.hints)

  var best: Win? = none
  if saved.best is some(win) {
    won = replay(palace, win.sent)
    if not won.is_won() { fail Foul.false_win }
    best = Win { route: won.history, help: win.help }
  }

  recalled_help = saved.recalled_help
  if recalled_help is some(recalled) and (recalled is :unaided or best?.help != recalled) {
    fail Foul.false_recall
  }

  help = help_from(hints, saved.was_nudged, recalled_help)
  if game.is_won() and Win { route: game.history, help }.beats(best) { fail Foul.lost_win }
  Page { ..blank, game, hints, was_nudged: saved.was_nudged, recalled_help, best }
}

fn replay(palace: Palace, sent: [Int]) -> Game {
  claim if succeeds {
    result.palace == palace and stops_at_a_win(result) and numbers_of(result.history) == sent
  }

  var game = Game(palace)
  for number in sent {
    invariant game.palace == palace and stops_at_a_win(game)

    if game.is_won() or not (1 <= number <= palace.puzzle.book.size) { fail Foul.refused_exchange }
    game.send(number - 1) catch _refusal { fail Foul.refused_exchange }
  }

  game
}

// Nothing was sent after a win, so undo never leads back to one.
spec fn stops_at_a_win(game: Game) -> Bool {
  puzzle = game.palace.puzzle
  every done in 0..game.history.size {
    not held(puzzle.start, game.history, done).is_just(puzzle.wanted)
  }
}

// Saving leaves nothing out, so the page that comes back is exactly the one that was saved.
pub proof fn comes_back_the_same(page: Page) {
  claim if Page.restore(page.saved()) returns restored { restored == page }

  if Page.restore(page.saved()) returns restored {
    puzzle = page.game.palace.puzzle
    numbers_fix_the_route(puzzle, page.game.history, restored.game.history)
    if page.best is some(ours) and restored.best is some(theirs) {
      numbers_fix_the_route(puzzle, ours.route, theirs.route)
    }
  }
}

proof fn numbers_fix_the_route(puzzle: Puzzle, ours: [Step], theirs: [Step]) {
  require is_legal(puzzle, puzzle.start, ours), is_legal(puzzle, puzzle.start, theirs)
  require ours.size == theirs.size and every i in 0..ours.size { ours[i].entry == theirs[i].entry }
  claim ours == theirs

  if ours.size > 0 {
    last = ours.size - 1
    numbers_fix_the_route(puzzle, ours[..last], theirs[..last])
    prove held(puzzle.start, ours, last) == held(puzzle.start, theirs, last)
    prove ours[last] == theirs[last]
  }
}
