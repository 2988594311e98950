// Draws the rooms and the book, as lines of text.
import unicode
import ./game { Game }
import ./gifts { Gift, Hoard, Room }

pub fn draw(game: Game) -> List<Text> {
  ["Your palace"]
    + rooms(game)
    + ["The Book of Etiquette (* you can send this now)"]
    + book(game)
    + ["Wanted: one {game.puzzle().wanted.name}, and nothing else."]
}

// Each room lists the gifts that belong in it, even those that the player has none of.
fn rooms(game: Game) -> List<Text> {
  hoard = game.hoard()
  var rows = List<List<Text>>()
  for room in Room.all {
    kinds = game.puzzle().gifts().filter(gift => gift.room == room)
    if kinds.is_empty() { continue }

    limit = game.puzzle().limits.limit(room)
    initials = kinds.map(gift => gift.name[..1].upper_ascii().repeat(hoard.count(gift))).join("")
    rows.push([
      "  {room.title}",
      "[{initials.pad_end(limit, '.')}]",
      "{hoard.load(room)} of {limit}",
      kinds.map(gift => tally(hoard, gift)).join(", "),
    ])
  }

  aligned(rows)
}

fn book(game: Game) -> List<Text> {
  var rows = List<List<Text>>()
  for entry, exchange in game.puzzle().book {
    refusal = exchange.refusal(game.hoard(), game.puzzle().limits)
    var row: List<Text> = [
      "{if refusal is none { "*" } else { " " }} {entry + 1}",
      terms(exchange.sent),
      "->  {terms(exchange.reply)}",
    ]
    if refusal is some(:overflows(room)) { row.push("overflows {room.title}") }
    rows.push(row)
  }

  aligned(rows)
}

fn terms(hoard: Hoard) -> Text { hoard.kinds().map(gift => tally(hoard, gift)).join(" + ") }

fn tally(hoard: Hoard, gift: Gift) -> Text { hoard.count(gift).with_noun(gift.name, gift.plural) }

fn aligned(rows: [List<Text>]) -> List<Text> {
  unicode.format_table(rows, []).lines().map(line => copy line)
}
