// Puts the game's answers into words, as lines to print.
import ./board
import ./command { Mistake }
import ./english { paragraph }
import ./etiquette { Refusal }
import ./game { Game, Nudge }
import ./gifts { Hoard }
import ./hint { Hint, is_true }
import ./hint_text
import ./letters
import ./page { Page }
import ./puzzle { Entry, Step, is_shortest_win }
import ./win { Win }

const introduction = """
  You and Queen Berengaria have been outdoing each other for years, and your palaces are full.
  Nothing may be thrown away. But the Book of Etiquette fixes exactly what she must send back for
  each present, so choose well, and you can end with the one thing you actually want.
  """

pub const command_list = """
  1, or send two peacocks   make an exchange, by its number or by its gifts
  undo, restart             take back one exchange, or all of them
  moves                     list the exchanges that you've made here
  best                      list the exchanges of your best win here
  hint                      learn a hidden quantity that most exchanges keep
  nudge                     be told the next move
  afresh                    restart, and clear this palace's hints and nudges
  next, palace 5, palaces   move on, go to any palace, or list them
  look, help, quit          see the palace, see this list, or leave
  What you send leaves before the reply arrives. No room may overflow.
  Each palace stays as you left it, and keeps your best win: the one with the
  least help from hints and nudges, and then the fewest exchanges.
  If you ask for best after afresh, any help that win had counts again.
  Start the game with --ledger FILE to keep all that between runs.
  """

pub const already_won = "You have what you wanted. Don't start her off again."
pub const nothing_to_undo = "There's nothing to undo."
pub const no_best_yet = "You haven't won here yet."

pub const no_more_hints =
  "The Royal Mathematician has no more to tell. Type nudge for the next move."

pub const no_hint_after_win = "The Royal Mathematician has gone to lunch. You've won."
pub const no_nudge_after_win = "The chamberlain has nothing to add. You've won."
pub const no_such_palace = "The palaces are numbered from 1."
pub const no_more_palaces = "There are, at last, no more palaces."
pub const farewell = "You draw the curtains and pretend to be out."

pub fn greeting(page: Page) -> List<Text> {
  var lines: List<Text> = ["KINDLY ACCEPT THIS GIRAFFE", ""]
  lines + paragraph(introduction.replace("\n", " ")) + ["", command_list, ""] + arrival(page)
}

pub fn arrival(page: Page) -> List<Text> {
  var lines: List<Text> = ["== Palace {page.number}: {page.title} =="]
  lines + with_board(page, page.story)
}

pub fn exchanged(page: Page, entry: Entry) -> List<Text> {
  exchange = page.game.puzzle().book[entry]
  news = "You send {english.hoard(exchange.sent)}, and receive {english.hoard(exchange.reply)}."
  card = letters.card(exchange.reply, page.game.history.size)
  paragraph(news) + with_board(page, card)
}

pub fn undone(page: Page, entry: Entry) -> List<Text> {
  with_board(page, "Exchange {entry + 1} is agreed never to have happened.")
}

pub fn restarted(page: Page) -> List<Text> {
  with_board(page, "Everything is carried back to where it began.")
}

fn with_board(page: Page, news: Str) -> List<Text> { paragraph(news) + [""] + look(page) }

// Shows the board and its hints, or the win if the palace stands won.
pub fn look(page: Page) -> List<Text> {
  if page.this_win() is some(won) { return victory(page, won) }

  game = page.game
  var lines = board.draw(game)
  for shown in page.help_record.hints {
    lines += paragraph("Hint: {hint_text.reminder(shown, game.puzzle(), game.hoard())}")
  }

  if game.puzzle().steps_from(game.hoard()).is_empty() {
    lines.push("There's nothing left that you can send. Type undo or restart.")
  }

  lines
}

fn victory(page: Page, won: Win) -> List<Text> {
  best = page.best else panic("a palace that's won has a best win")
  [
    "*** One {page.game.puzzle().wanted.name}, and not another thing in the palace. ***",
    "You won in {page.game.history.size.with_noun("exchange")}. {verdict(page.game)}",
    "This win: {won.summary()}. Your best: {best.summary()}.",
    "Type next for another palace.",
  ]
}

fn verdict(game: Game) -> Text {
  claim if game.is_won() {
    (result == "It can't be done in fewer.")
      == is_shortest_win(game.puzzle(), game.puzzle().start, game.history)
  }

  fewest = game.palace.solution.size
  if game.history.size == fewest {
    "It can't be done in fewer."
  } else {
    "It can be done in {fewest}."
  }
}

pub fn misread(mistake: Mistake) -> List<Text> {
  match mistake {
    :not_understood => ["The footman looks blank. Type an exchange's number, or help."]
    :uncounted(gift) => ["The footman won't guess. Give a number, as in two {gift.plural}."]
    :too_many(gift) => ["The Book has no entry for so many {gift.plural}."]
  }
}

pub fn no_such_number(book_size: Size) -> List<Text> {
  ["The Book's exchanges are numbered 1 to {book_size}."]
}

pub fn no_entry_for(sent: Hoard) -> List<Text> {
  paragraph("The Book has no entry for {english.hoard(sent)}. It simply isn't done.")
}

pub fn refused(game: Game, entry: Entry, refusal: Refusal) -> List<Text> {
  exchange = game.puzzle().book[entry]
  reason = match refusal {
    :not_owned(gift) => {
      needed = english.amount(gift, exchange.sent.count(gift))
      "That takes {needed}, and you have {english.amount(gift, game.hoard().count(gift))}."
    }
    :overflows(room) => {
      load = exchange.load_after(game.hoard(), room)
      "Her reply would make {load} gifts in the {room.title}, which holds "
        + "{game.puzzle().limits.limit(room)}."
    }
  }

  paragraph("{reason} Nothing is sent.")
}

pub fn moves(history: [Step]) -> List<Text> {
  if history.is_empty() { ["Nothing has been sent."] } else { route_lines("So far", history) }
}

pub fn best_win(best: Win, raises_help: Bool) -> List<Text> {
  var lines: List<Text> = ["Your best: {best.summary()}."]
  lines += route_lines("It went", best.route)
  if raises_help {
    lines.push("Having seen it, you count as playing {best.help.words} until you type afresh.")
  }

  lines
}

pub fn route_lines(label: Str, route: [Step]) -> List<Text> {
  paragraph("{label}: {route.map(step => "{step.entry + 1}").join(" ")}.")
}

// Tells of the hint that the page has just revealed.
pub fn hinted(page: Page, latest: Hint, total: Size) -> List<Text> {
  proved require is_true(latest, page.game.puzzle().book)

  revealed = page.help_record.hints.size
  var lines: List<Text> = ["The Royal Mathematician whispers (hint {revealed} of {total}):"]
  lines + paragraph(hint_text.explanation(latest, page.game.puzzle(), page.game.hoard()))
}

pub fn nudged(nudge: Nudge) -> List<Text> {
  paragraph(match nudge {
    :send(entry, remaining) =>
      "The chamberlain coughs: \"Exchange {entry + 1}, ma'am.\" You can finish in {remaining}."
    :undo(count) => "The chamberlain sighs: \"It can't be done from here, ma'am.\" "
      + "Undo {count.with_noun("exchange")}."
  })
}
