// Draws the answer to `palaces`.
import ./page { Page }
import ./tales

// Lists every tale, and each invented palace that has a mark. The pages have to come by number.
pub fn draw(pages: [read Page]) -> List<Text> {
  var lines = List<Text>()
  for index, tale in tales.all { lines.push("{index + 1}  {tale.title}") }
  for page in pages {
    marks = marks_of(page)
    if marks.is_empty() { continue }
    line = "{page.number}  {page.title}  {marks.join("; ")}"
    if page.number <= tales.all.size { lines[page.number - 1] = line } else { lines.push(line) }
  }

  lines + [
    "From {tales.all.size + 1} on, a palace is invented for any number you like.",
    "Palaces won: {pages.count(page => page.best is not none)}.",
  ]
}

fn marks_of(page: Page) -> List<Text> {
  var marks = List<Text>()
  if page.best is some(best) { marks.push("won in {best.route.size}, {best.help.words}") }
  sent = page.game.history.size
  if sent > 0 and not page.game.is_won() { marks.push("in progress, {sent} sent") }
  marks
}
