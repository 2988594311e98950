// A palace's page in the ledger, which has all that the player has done there.
import ./campaign
import ./game { Game, Nudge }
import ./help_record { HelpRecord }
import ./hint { Hint, is_true }
import ./hint_search
import ./ledger { Foul, SavedPage, SavedWin }
import ./palace { Palace }
import ./puzzle { Entry, Puzzle, Step, held, is_legal, wins }
import ./win { Win, is_no_worse }

pub type Page {
  pub readonly number: campaign.Number,
  pub readonly title: Text,
  pub readonly story: Text,
  pub readonly game: Game,
  pub readonly help_record: HelpRecord = HelpRecord {},
  pub readonly best: Win? = none,
}
  // Every hint on show is true of the palace that's being played.
  claim every shown in @help_record.hints { is_true(shown, @game.palace.puzzle.book) }
  // They're the palace's first hints, so a ledger need only count them.
  claim @help_record.hints.is_empty()
    or @help_record.hints.is_prefix_of(hint_search.hints_for(@game.palace.puzzle))
  // The page is of its own number's palace.
  claim @game.palace == campaign.chapter(@number).palace
  claim @title == campaign.chapter(@number).title and @story == campaign.chapter(@number).story
  claim stops_at_a_win(@game)
  // The best win does win this palace, and the win on show is never better.
  claim if @best is some(best) {
    wins(@game.palace.puzzle, @game.palace.puzzle.start, best.route)
  }
  claim @game.history.is_empty() or is_no_worse(@best, win_of(@game, @help_record))
  // Help is only ever recalled from the best win.
  claim @help_record.recalled is :unaided or @best?.help == @help_record.recalled

pub fn Page.new(number: campaign.Number) -> Page {
  claim result.number == number and result.game.history.is_empty() and result.best is none
  claim result.help_record == HelpRecord { hints: [], was_nudged: false, recalled: :unaided }

  chapter = campaign.chapter(number)
  Page { number, title: chapter.title, story: chapter.story, game: Game(chapter.palace) }
}

// A blank page is just as it was on first arrival, so it needn't be kept.
pub fn Page.is_blank(self) -> Bool {
  claim if Page.new(@number) returns untouched { result == (self == untouched) }

  @game.history.is_empty() and @help_record.grade() is :unaided and @best is none
}

// Returns none unless the attempt stands won.
pub fn Page.this_win(self) -> Win? {
  claim (result is not none) == @game.is_won()
  claim if result is some(won) {
    had = @help_record
    won.route == @game.history
      and (won.help is :nudges) == (had.was_nudged or had.recalled is :nudges)
      and (won.help is :unaided)
        == (had.hints.is_empty() and not had.was_nudged and had.recalled is :unaided)
  }

  win_of(@game, @help_record)
}

// This takes a page's parts, since they aren't a valid Page until `best` has counted their win.
fn win_of(game: Game, help_record: HelpRecord) -> Win? {
  if game.is_won() { Win { route: game.history, help: help_record.grade() } } else { none }
}

// Makes an exchange, or fails with the etiquette's Refusal.
pub fn Page.send(edit self, entry: Entry) {
  require entry < @game.puzzle().book.size, not @game.is_won()

  @game.send(entry)
  if win_of(@game, @help_record) is some(won) and won.beats(@best) { @best = won }
}

pub fn Page.undo(edit self) -> Entry? { @game.undo() }

pub fn Page.restart(edit self) { @game.restart() }

pub fn Page.begin_afresh(edit self) {
  @game.restart()
  @help_record = HelpRecord {}
}

// Returns the next hint, and how many the palace has in all.
pub fn Page.reveal_hint(edit self) -> (Hint, Size)? {
  require not @game.is_won()

  // No hint is given off the record.
  claim if result is some((given, _)) { @help_record.hints == old @help_record.hints + [given] }

  hints = hint_search.hints_for(@game.puzzle())
  next = try hints.get(@help_record.hints.size)
  @help_record.hints.push(next)
  (next, hints.size)
}

// Returns none if the game is won, and then it isn't help.
pub fn Page.nudge(edit self) -> Nudge? {
  claim result == @game.nudge()

  // No nudge is given off the record, even one that only says to undo.
  claim result is none or @help_record.was_nudged

  nudge = try @game.nudge()
  @help_record.was_nudged = true
  nudge
}

// Returns the best win, to be shown. Its help then counts again, even if `afresh` had cleared it.
pub fn Page.recall_best(edit self) -> Win? {
  claim result == old @best and @best == old @best and @game == old @game
  claim if result is some(shown) {
    wins(@game.palace.puzzle, @game.palace.puzzle.start, shown.route)
  }

  // Copying the win that's shown can't pass for a better one.
  claim if result is some(shown) {
    is_no_worse(shown, Win { ..shown, help: @help_record.grade() })
  }

  best = try @best
  if best.help.rank() > @help_record.grade().rank() { @help_record.recalled = best.help }
  best
}

pub fn Page.saved(self) -> SavedPage {
  SavedPage {
    number: @number,
    sent: numbers_of(@game.history),
    hints: @help_record.hints.size,
    was_nudged: @help_record.was_nudged,
    recalled_help: if @help_record.recalled is :unaided { none } else { @help_record.recalled },
    best: @best.map(best => SavedWin { sent: numbers_of(best.route), help: best.help }),
  }
}

fn numbers_of(route: [Step]) -> List<Int> { route.map(step => step.entry + 1) }

// Fails with a Foul unless play could have left this page.
pub fn Page.restore(saved: SavedPage) -> Page {
  claim if succeeds { result.saved() == saved }

  blank = Page(saved.number)
  palace = blank.game.palace
  game = replay(palace, saved.sent)

  var hints = List<Hint>()
  if saved.hints > 0 { hints = hint_search.hints_for(palace.puzzle) }
  if saved.hints > hints.size { fail Foul.extra_hints }
  hints.truncate(saved.hints)

  var best: Win? = none
  if saved.best is some(win) {
    won = replay(palace, win.sent)
    if not won.is_won() { fail Foul.false_win }
    best = Win { route: won.history, help: win.help }
  }

  // A ledger leaves `recalled_help` out if nothing was recalled, and never says "unaided" there.
  if saved.recalled_help is some(help) and (help is :unaided or best?.help != help) {
    fail Foul.false_recall
  }

  recalled = saved.recalled_help else :unaided
  help_record = HelpRecord { hints, was_nudged: saved.was_nudged, recalled }
  if win_of(game, help_record) is some(won) and won.beats(best) { fail Foul.lost_win }
  Page { ..blank, game, help_record, best }
}

fn replay(palace: Palace, sent: [Int]) -> Game {
  claim if succeeds {
    result.palace == palace and stops_at_a_win(result) and numbers_of(result.history) == sent
  }

  var game = Game(palace)
  for number in sent {
    invariant game.palace == palace and stops_at_a_win(game)

    if game.is_won() or not (1 <= number <= palace.puzzle.book.size) { fail Foul.refused_exchange }
    game.send(number - 1) catch _refusal { fail Foul.refused_exchange }
  }

  game
}

// Nothing was sent after a win, so undo never leads back to one.
spec fn stops_at_a_win(game: Game) -> Bool {
  puzzle = game.palace.puzzle
  every done in 0..game.history.size {
    not held(puzzle.start, game.history, done).is_just(puzzle.wanted)
  }
}

// Saving leaves nothing out, so the page that comes back is exactly the one that was saved.
pub proof fn comes_back_the_same(page: Page) {
  claim if Page.restore(page.saved()) returns restored { restored == page }

  if Page.restore(page.saved()) returns restored {
    puzzle = page.game.palace.puzzle
    numbers_fix_the_route(puzzle, page.game.history, restored.game.history)
    if page.best is some(ours) and restored.best is some(theirs) {
      numbers_fix_the_route(puzzle, ours.route, theirs.route)
    }
  }
}

proof fn numbers_fix_the_route(puzzle: Puzzle, ours: [Step], theirs: [Step]) {
  require is_legal(puzzle, puzzle.start, ours), is_legal(puzzle, puzzle.start, theirs)
  require ours.size == theirs.size and every i in 0..ours.size { ours[i].entry == theirs[i].entry }
  claim ours == theirs

  if ours.size > 0 {
    last = ours.size - 1
    numbers_fix_the_route(puzzle, ours[..last], theirs[..last])
    prove held(puzzle.start, ours, last) == held(puzzle.start, theirs, last)
    prove ours[last] == theirs[last]
  }
}
