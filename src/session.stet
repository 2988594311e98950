// The conversation with the player: a line comes in, and lines go out.
part session_spec

import ./campaign
import ./command { Command }
import ./etiquette { is_allowed, is_outcome }
import ./help_record { HelpRecord }
import ./ledger { Ledger }
import ./page { Page }
import ./palace_list
import ./puzzle { Entry, Step }
import ./shelf { Shelf }
import ./win { Help, is_more_help, is_no_worse }
import ./wording

pub type Session {
  page: Page,  // This is the palace that's being played.
  shelf: Shelf,
  pub readonly is_over: Bool = false,
}
  // A palace has only one page.
  claim not @shelf.pages.has(@page.number)

pub fn Session.new(number: campaign.Number = 1) -> Session {
  claim result.page == Page(number) and result.shelf.pages.is_empty() and not result.is_over

  Session { page: Page(number), shelf: Shelf() }
}

// Fails with Forbidden unless play could have left this ledger.
pub fn Session.resume(ledger: Ledger) -> Session {
  var shelf = Shelf.restore(ledger.palaces)
  page = shelf.take_out(ledger.current)
  Session { page, shelf }
}

pub fn Session.ledger(self) -> Ledger {
  Ledger { current: @page.number, palaces: @shelf.pages_with(@page).map(page => page.saved()) }
}

pub fn Session.greeting(self) -> List<Text> { wording.greeting(@page) }

pub fn Session.respond(edit self, line: Str) -> List<Text> {
  claim if command.parse(line) returns order { is_obeyed(order, old self, self) }
  claim if command.parse(line) fails _ { self == old self }

  // Help never rises unannounced.
  claim if command.parse(line) returns order { tells_of_help(order, old @page, @page, result) }

  // Play in one palace never changes another.
  claim every palace: campaign.Number {
    palace == old @page.number or @page_unless_blank(palace) == (old self).page_unless_blank(palace)
  }

  // No best win is ever lost, or replaced by a worse one.
  claim every palace: campaign.Number {
    is_no_worse(@page_unless_blank(palace)?.best, (old self).page_unless_blank(palace)?.best)
  }

  order = command.parse(line) catch mistake { return wording.misread(mistake) }
  @obey(order)
}

fn Session.obey(edit self, order: Command) -> List<Text> {
  claim is_obeyed(order, old self, self)
  claim tells_of_help(order, old @page, @page, result)

  book = @page.game.puzzle().book
  match order {
    :send_number(number) if 1 <= number <= book.size => @send(number - 1)
    :send_number(_) => wording.no_such_number(book.size)
    :send_gifts(sent) => match book.find_where(exchange => exchange.sent == sent) {
      some(entry) => @send(entry)
      none => wording.no_entry_for(sent)
    }
    :undo => match @page.undo() {
      some(entry) => wording.undone(@page, entry)
      none => [wording.nothing_to_undo]
    }
    :restart => {
      @page.restart()
      wording.restarted(@page)
    }
    :afresh => {
      @page.begin_afresh()
      wording.arrival(@page)
    }
    :moves => wording.moves(@page.game.history)
    :best => @recall_best()
    :hint => @reveal_hint()
    :nudge => wording.nudged(@page.nudge() else return [wording.no_nudge_after_win])
    :next => @visit(@page.number.checked_add(1) else return [wording.no_more_palaces])
    :visit(number) => @visit(number)
    :palaces => palace_list.draw(@shelf.pages_with(@page))
    :look => wording.look(@page)
    :help => [wording.command_list]
    :quit => {
      @is_over = true
      [wording.farewell]
    }
  }
}

fn Session.send(edit self, entry: Entry) -> List<Text> {
  require entry < @page.game.puzzle().book.size
  claim is_sent_if_allowed(entry, old self, self)

  if @page.game.is_won() { return [wording.already_won] }
  @page.send(entry) catch refusal { return wording.refused(@page.game, entry, refusal) }
  wording.exchanged(@page, entry)
}

fn Session.recall_best(edit self) -> List<Text> {
  had = @page.help_record.grade()
  best = @page.recall_best() else return [wording.no_best_yet]
  wording.best_win(best, raises_help: @page.help_record.grade() != had)
}

fn Session.reveal_hint(edit self) -> List<Text> {
  if @page.game.is_won() { return [wording.no_hint_after_win] }
  (next, total) = @page.reveal_hint() else return [wording.no_more_hints]
  wording.hinted(@page, next, total)
}

fn Session.visit(edit self, number: Int) -> List<Text> {
  @turn_to(campaign.Number.of(number) else return [wording.no_such_palace])
  wording.arrival(@page)
}

fn Session.turn_to(edit self, number: campaign.Number) {
  claim is_turned_to(number, old self, self)

  if number == @page.number { return }
  left = replace(edit @page, @shelf.take_out(number))
  @shelf.put_back(left)
}
