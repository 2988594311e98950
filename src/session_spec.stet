// The terms that session.stet's claims use. None of this runs. It says again what the code should
// do, on purpose, so that a slip in either one fails the proof.
part of session

// What each command does to a session, and all that it does.
spec fn is_obeyed(order: Command, before: Session, after: Session) -> Bool {
  book = before.page.game.palace.puzzle.book
  history = before.page.game.history
  had = before.page.help_record
  is_won = before.page.game.is_won()
  match order {
    :send_number(number) if 1 <= number <= book.size =>
      is_sent_if_allowed(number - 1, before, after)
    :send_gifts(sent)
      if book.any(exchange => exchange.sent == sent) => every entry in 0..book.size {
        if book[entry].sent == sent { is_sent_if_allowed(entry, before, after) }
      }
    :send_number(_) | :send_gifts(_) => after == before
    :undo => only_history_differs(before, after)
      and after.page.game.history == history[..max(history.size - 1, 0)]
    :restart => only_history_differs(before, after) and after.page.game.history.is_empty()
    :afresh => is_same_visit(before, after)
      and after.page.game.history.is_empty()
      and after.page.help_record == HelpRecord { hints: [], was_nudged: false, recalled: :unaided }
      and after.page.best == before.page.best
    :hint => {
      hints = after.page.help_record.hints
      only_help_becomes(HelpRecord { ..had, hints }, before, after)
        and had.hints.is_prefix_of(hints)
        and hints.size <= had.hints.size + (if is_won { 0 } else { 1 })
    }
    :nudge if is_won => only_help_becomes(had, before, after)
    :nudge => only_help_becomes(HelpRecord { ..had, was_nudged: true }, before, after)
    :best => {
      recalled = recalled_by_best(before.page)
      only_help_becomes(HelpRecord { ..had, recalled }, before, after)
    }
    :next if before.page.number < Int.max_value() =>
      is_turned_to(before.page.number + 1, before, after)
    :visit(number) if number >= 1 => is_turned_to(number, before, after)
    :next | :visit(_) => after == before
    :moves | :palaces | :look | :help => after == before
    :quit => after == Session { ..before, is_over: true }
  }
}

// Just that exchange is made, once, unless the rules refuse it or the game is already won.
spec fn is_sent_if_allowed(entry: Int, before: Session, after: Session) -> Bool {
  puzzle = before.page.game.palace.puzzle
  exchange = puzzle.book.get(entry) else return false
  if before.page.game.is_won()
      or not is_allowed(exchange, before.page.game.hoard(), puzzle.limits) {
    return after == before
  }

  won = after.page.this_win()
  best = if is_no_worse(before.page.best, won) { before.page.best } else { won }
  has_same_help(before, after)
    and after.page.best == best
    and after.page.game.history
      == before.page.game.history + [Step { entry, after: after.page.game.hoard() }]
    and is_outcome(exchange, before.page.game.hoard(), after.page.game.hoard())
}

// The best win's help is recalled unless as much is already on record.
spec fn recalled_by_best(before: Page) -> Help {
  had = before.help_record
  match before.best?.help {
    some(:nudges) if not had.was_nudged => :nudges
    some(:hints) if not had.was_nudged and had.hints.is_empty() => :hints
    else => had.recalled
  }
}

// A hint or a nudge is asked for. Only `best` raises help besides, and it adds a line just then.
spec fn tells_of_help(order: Command, before: Page, after: Page, reply: [Text]) -> Bool {
  is_raised =
    after.number == before.number and is_more_help(help_shown(after), than: help_shown(before))
  if order is :hint | :nudge { return true }
  if order is not :best { return not is_raised }
  best = before.best else return not is_raised and reply == ["You haven't won here yet."]

  listing = ["Your best: {best.summary()}."] + wording.route_lines("It went", best.route)
  kind = if help_shown(after) is :nudges { "nudges" } else { "hints" }
  warning = "Having seen it, you count as playing with {kind} until you type afresh."
  reply == if is_raised { listing + [warning] } else { listing }
}

// This is the help that a win of this attempt would show, by `Page.this_win`'s claim.
spec fn help_shown(page: Page) -> Help {
  had = page.help_record
  if had.was_nudged or had.recalled is :nudges { return :nudges }
  if had.hints.is_empty() and had.recalled is :unaided { :unaided } else { :hints }
}

spec fn only_help_becomes(record: HelpRecord, before: Session, after: Session) -> Bool {
  is_same_visit(before, after)
    and after.page.game == before.page.game
    and after.page.best == before.page.best
    and after.page.help_record == record
}

spec fn only_history_differs(before: Session, after: Session) -> Bool {
  has_same_help(before, after) and after.page.best == before.page.best
}

spec fn has_same_help(before: Session, after: Session) -> Bool {
  is_same_visit(before, after) and after.page.help_record == before.page.help_record
}

// The player is still in the same palace, and no other has changed.
spec fn is_same_visit(before: Session, after: Session) -> Bool {
  after.page.number == before.page.number
    and after.page.title == before.page.title
    and after.page.story == before.page.story
    and after.page.game.palace == before.page.game.palace
    and identical(after.shelf, before.shelf)
    and after.is_over == before.is_over
}

// The player is in that palace, and every palace is just as it was left.
spec fn is_turned_to(number: Int, before: Session, after: Session) -> Bool {
  after.page.number == number
    and after.is_over == before.is_over
    and every palace: campaign.Number {
      after.page_unless_blank(palace) == before.page_unless_blank(palace)
    }
}

// Returns none if that palace's page is blank.
spec fn Session.page_unless_blank(self, number: campaign.Number) -> Page? {
  found = try if number == @page.number { some(@page) } else { @shelf.pages.get(number) }
  if found.is_blank() { none } else { found }
}
