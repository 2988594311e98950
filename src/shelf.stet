// Keeps the pages of the palaces that aren't being played.
import parallel
import ./campaign
import ./ledger { Forbidden, SavedPage }
import ./page { Page }

pub type Shelf { pub readonly pages: Map<campaign.Number, Page> }
  // Each page is kept under its own number.
  claim every number, kept in @pages { kept.number == number }

pub fn Shelf.new() -> Shelf { Shelf { pages: Map() } }

// Fails with Forbidden unless play could have left these pages.
pub fn Shelf.restore(saved_pages: [SavedPage]) -> Shelf {
  // Inventing each palace again takes milliseconds, and nearly all of the time.
  restored_pages = parallel.map(saved_pages, saved => {
    Page.restore(saved) catch foul { fail Forbidden { number: saved.number, foul } }
  })

  var pages = Map<campaign.Number, Page>()
  for restored in restored_pages {
    number = restored.number
    if pages.has(number) { fail Forbidden { number, foul: :repeated } }
    pages[number] = restored
  }

  Shelf { pages }
}

// Returns a blank page if that palace has none here.
pub fn Shelf.take_out(edit self, number: campaign.Number) -> Page {
  @pages.swap_remove(number) else Page(number)
}

pub fn Shelf.put_back(edit self, take page: Page) {
  if not page.is_blank() { @pages[page.number] = page }
}

// Returns these pages in order of number, with the one that's being played unless it's blank.
pub fn Shelf.pages_with(self, current: Page) -> List<read Page> {
  var pages = List<read Page>()
  if not current.is_blank() { pages.push(current) }
  for _, kept in @pages { pages.push(kept) }
  pages.sort_by(listed => listed.number)
  pages
}
