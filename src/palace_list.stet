// Draws the answer to `palaces`.
import ./page { Page }
import ./tales

// Lists every tale, and each invented palace that has a mark. The pages have to come by number.
pub fn draw(pages: [read Page]) -> List<Text> {
  var lines = List<Text>()
  for index, tale in tales.all { lines.push("{index + 1}  {tale.title}") }
  for written in pages {
    marks = marks_of(written)
    if marks.is_empty() { continue }
    line = "{written.number}  {written.title}  {marks.join("; ")}"
    if written.number <= tales.all.size {
      lines[written.number - 1] = line
    } else {
      lines.push(line)
    }
  }

  lines + [
    "From {tales.all.size + 1} on, a palace is invented for any number you like.",
    "Palaces won: {pages.count(written => written.best is not none)}.",
  ]
}

fn marks_of(written: Page) -> List<Text> {
  var marks = List<Text>()
  if written.best is some(best) { marks.push("won in {best.route.size}, {best.help.words}") }
  sent = written.game.history.size
  if sent > 0 and not written.game.is_won() { marks.push("in progress, {sent} sent") }
  marks
}
