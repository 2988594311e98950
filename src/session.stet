// The conversation with the player: a line comes in, and lines go out.
part session_spec

import parallel
import ./board
import ./campaign
import ./command { Command }
import ./english { paragraph }
import ./etiquette { Refusal, is_allowed, is_outcome }
import ./game { Game }
import ./help_record { HelpRecord }
import ./hint_text
import ./ledger { Forbidden, Ledger }
import ./letters
import ./page { Page }
import ./puzzle { Entry, Step, is_shortest_win }
import ./tales
import ./win { Help, Win, is_more_help, is_no_worse }

const introduction = """
  You and Queen Berengaria have been outdoing each other for years, and your palaces are full.
  Nothing may be thrown away. But the Book of Etiquette fixes exactly what she must send back for
  each present, so choose well, and you can end with the one thing you actually want.
  """

const help = """
  1, or send two peacocks   make an exchange, by its number or by its gifts
  undo, restart             take back one exchange, or all of them
  moves                     list the exchanges that you've made here
  best                      list the exchanges of your best win here
  hint                      learn a hidden quantity that most exchanges keep
  nudge                     be told the next move
  afresh                    restart, and clear this palace's hints and nudges
  next, palace 5, palaces   move on, go to any palace, or list them
  look, help, quit          see the palace, see this list, or leave
  What you send leaves before the reply arrives. No room may overflow.
  Each palace stays as you left it, and keeps your best win: the one with the
  least help from hints and nudges, and then the fewest exchanges.
  If you ask for best after afresh, any help that win had counts again.
  Start the game with --ledger FILE to keep all that between runs.
  """

pub type Session {
  page: Page,  // This is the palace that's being played.
  other_pages: Map<campaign.Number, Page> = Map(),
  pub readonly is_over: Bool = false,
}
  // A palace has only one page.
  claim every number, other in @other_pages { other.number == number and number != @page.number }

pub fn Session.new(number: campaign.Number = 1) -> Session {
  claim result.page == Page(number) and result.other_pages.is_empty() and not result.is_over

  Session { page: Page(number) }
}

// Fails with Forbidden unless play could have left this ledger.
pub fn Session.resume(ledger: Ledger) -> Session {
  // Inventing each palace again takes milliseconds, and nearly all of the time.
  pages = parallel.map(ledger.palaces, saved => {
    Page.restore(saved) catch foul { fail Forbidden { number: saved.number, foul } }
  })

  var other_pages = Map<campaign.Number, Page>()
  for restored in pages {
    number = restored.number
    if other_pages.has(number) { fail Forbidden { number, foul: :repeated } }
    other_pages[number] = restored
  }

  current = other_pages.swap_remove(ledger.current) else Page(ledger.current)
  Session { page: current, other_pages }
}

pub fn Session.ledger(self) -> Ledger {
  Ledger { current: @page.number, palaces: @written_pages().map(written => written.saved()) }
}

pub fn Session.greeting(self) -> List<Text> {
  var lines: List<Text> = ["KINDLY ACCEPT THIS GIRAFFE", ""]
  lines + paragraph(introduction.replace("\n", " ")) + ["", help, ""] + @arrival()
}

pub fn Session.respond(edit self, line: Str) -> List<Text> {
  claim if command.parse(line) returns order { is_obeyed(order, old self, self) }
  claim if command.parse(line) fails _ { self == old self }

  // Help never rises unannounced.
  claim if command.parse(line) returns order { tells_of_help(order, old @page, @page, result) }

  // Play in one palace never changes another.
  claim every palace: campaign.Number {
    palace == old @page.number or @page_unless_blank(palace) == (old self).page_unless_blank(palace)
  }

  // No best win is ever lost, or replaced by a worse one.
  claim every palace: campaign.Number {
    is_no_worse(@page_unless_blank(palace)?.best, (old self).page_unless_blank(palace)?.best)
  }

  order = command.parse(line) catch mistake {
    return match mistake {
      :not_understood => ["The footman looks blank. Type an exchange's number, or help."]
      :uncounted(gift) => ["The footman won't guess. Give a number, as in two {gift.plural}."]
      :too_many(gift) => ["The Book has no entry for so many {gift.plural}."]
    }
  }

  @obey(order)
}

fn Session.obey(edit self, order: Command) -> List<Text> {
  claim is_obeyed(order, old self, self)
  claim tells_of_help(order, old @page, @page, result)

  book = @page.game.puzzle().book
  match order {
    :send_number(number) if 1 <= number <= book.size => @send(number - 1)
    :send_number(_) => ["The Book's exchanges are numbered 1 to {book.size}."]
    :send_gifts(sent) => match book.find_where(exchange => exchange.sent == sent) {
      some(entry) => @send(entry)
      none => paragraph("The Book has no entry for {english.hoard(sent)}. It simply isn't done.")
    }
    :undo => match @page.undo() {
      some(entry) => @with_board("Exchange {entry + 1} is agreed never to have happened.")
      none => ["There's nothing to undo."]
    }
    :restart => {
      @page.restart()
      @with_board("Everything is carried back to where it began.")
    }
    :afresh => {
      @page.begin_afresh()
      @arrival()
    }
    :moves => @moves()
    :best => @recall_best()
    :hint => @reveal_hint()
    :nudge => @nudge()
    :next =>
      @visit(@page.number.checked_add(1) else return ["There are, at last, no more palaces."])
    :visit(number) => @visit(number)
    :palaces => palace_list(@written_pages())
    :look => @look()
    :help => [help]
    :quit => {
      @is_over = true
      ["You draw the curtains and pretend to be out."]
    }
  }
}

fn Session.send(edit self, entry: Entry) -> List<Text> {
  require entry < @page.game.puzzle().book.size
  claim is_sent_if_allowed(entry, old self, self)

  if @page.game.is_won() {
    return ["You have what you wanted. Don't start her off again."]
  }

  @page.send(entry) catch refusal { return paragraph(@explain(entry, refusal)) }
  exchange = @page.game.puzzle().book[entry]
  news = "You send {english.hoard(exchange.sent)}, and receive {english.hoard(exchange.reply)}."
  card = letters.card(exchange.reply, @page.game.history.size)
  paragraph(news) + @with_board(card)
}

fn Session.explain(self, entry: Entry, refusal: Refusal) -> Text {
  exchange = @page.game.puzzle().book[entry]
  reason = match refusal {
    :not_owned(gift) => {
      needed = english.amount(gift, exchange.sent.count(gift))
      "That takes {needed}, and you have {english.amount(gift, @page.game.hoard().count(gift))}."
    }
    :overflows(room) => {
      load = exchange.load_after(@page.game.hoard(), room)
      "Her reply would make {load} gifts in the {room.title}, which holds "
        + "{@page.game.puzzle().limits.limit(room)}."
    }
  }

  "{reason} Nothing is sent."
}

fn Session.moves(self) -> List<Text> {
  if @page.game.history.is_empty() { return ["Nothing has been sent."] }
  route_lines("So far", @page.game.history)
}

fn Session.recall_best(edit self) -> List<Text> {
  had = @page.help_record.grade()
  best = @page.recall_best() else return ["You haven't won here yet."]
  var lines: List<Text> = ["Your best: {best.summary()}."]
  lines += route_lines("It went", best.route)
  if @page.help_record.grade() != had {
    lines.push("Having seen it, you count as playing {best.help.words} until you type afresh.")
  }

  lines
}

fn route_lines(label: Str, route: [Step]) -> List<Text> {
  paragraph("{label}: {route.map(step => "{step.entry + 1}").join(" ")}.")
}

fn Session.reveal_hint(edit self) -> List<Text> {
  if @page.game.is_won() {
    return ["The Royal Mathematician has gone to lunch. You've won."]
  }

  (next, total) = @page.reveal_hint()
    else return ["The Royal Mathematician has no more to tell. Type nudge for the next move."]

  var lines: List<Text> = [
    "The Royal Mathematician whispers (hint {@page.help_record.hints.size} of {total}):",
  ]
  lines + paragraph(hint_text.explanation(next, @page.game.puzzle(), @page.game.hoard()))
}

fn Session.nudge(edit self) -> List<Text> {
  paragraph(match @page.nudge() {
    some(:send(entry, remaining)) =>
      "The chamberlain coughs: \"Exchange {entry + 1}, ma'am.\" You can finish in {remaining}."
    some(:undo(count)) => "The chamberlain sighs: \"It can't be done from here, ma'am.\" "
      + "Undo {count.with_noun("exchange")}."
    none => "The chamberlain has nothing to add. You've won."
  })
}

fn Session.visit(edit self, number: Int) -> List<Text> {
  @turn_to(campaign.Number.of(number) else return ["The palaces are numbered from 1."])
  @arrival()
}

fn Session.turn_to(edit self, number: campaign.Number) {
  claim is_turned_to(number, old self, self)

  if number == @page.number { return }
  left = replace(edit @page, @other_pages.swap_remove(number) else Page(number))
  if not left.is_blank() { @other_pages[left.number] = left }
}

// Returns the pages that aren't blank, by number.
fn Session.written_pages(self) -> List<read Page> {
  var pages = List<read Page>()
  if not @page.is_blank() { pages.push(@page) }
  for _, other in @other_pages { pages.push(other) }
  pages.sort_by(written => written.number)
  pages
}

fn palace_list(pages: [read Page]) -> List<Text> {
  var lines = List<Text>()
  for index, tale in tales.all { lines.push("{index + 1}  {tale.title}") }
  for written in pages {
    marks = marks_of(written)
    if marks.is_empty() { continue }
    line = "{written.number}  {written.title}  {marks.join("; ")}"
    if written.number <= tales.all.size {
      lines[written.number - 1] = line
    } else {
      lines.push(line)
    }
  }

  lines + [
    "From {tales.all.size + 1} on, a palace is invented for any number you like.",
    "Palaces won: {pages.count(written => written.best is not none)}.",
  ]
}

fn marks_of(written: Page) -> List<Text> {
  var marks = List<Text>()
  if written.best is some(best) { marks.push("won in {best.route.size}, {best.help.words}") }
  sent = written.game.history.size
  if sent > 0 and not written.game.is_won() { marks.push("in progress, {sent} sent") }
  marks
}

fn Session.arrival(self) -> List<Text> {
  var lines: List<Text> = ["== Palace {@page.number}: {@page.title} =="]
  lines + @with_board(@page.story)
}

fn Session.with_board(self, news: Str) -> List<Text> { paragraph(news) + [""] + @look() }

fn Session.look(self) -> List<Text> {
  if @page.this_win() is some(won) { return @victory(won) }

  var lines = board.draw(@page.game)
  for shown in @page.help_record.hints {
    lines += paragraph("Hint: {hint_text.reminder(shown, @page.game.puzzle(), @page.game.hoard())}")
  }

  if @page.game.puzzle().steps_from(@page.game.hoard()).is_empty() {
    lines.push("There's nothing left that you can send. Type undo or restart.")
  }

  lines
}

fn Session.victory(self, won: Win) -> List<Text> {
  best = @page.best else panic("a palace that's won has a best win")
  [
    "*** One {@page.game.puzzle().wanted.name}, and not another thing in the palace. ***",
    "You won in {@page.game.history.size.with_noun("exchange")}. {verdict(@page.game)}",
    "This win: {won.summary()}. Your best: {best.summary()}.",
    "Type next for another palace.",
  ]
}

fn verdict(game: Game) -> Text {
  claim if game.is_won() {
    (result == "It can't be done in fewer.")
      == is_shortest_win(game.puzzle(), game.puzzle().start, game.history)
  }

  fewest = game.palace.solution.size
  if game.history.size == fewest {
    "It can't be done in fewer."
  } else {
    "It can be done in {fewest}."
  }
}
