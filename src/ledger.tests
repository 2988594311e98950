import ./session { Session }

// This is what the first version with a ledger saved, and every later one has to open it.
const sample = `{"current":9,"palaces":[`
  + `{"number":1,"sent":[1],"hints":1,"was_nudged":false,`
  + `"best":{"sent":[1,2,3,1,4],"help":"nudges"}},`
  + `{"number":2,"sent":[],"hints":0,"was_nudged":true},`
  + `{"number":9,"sent":[2,3],"hints":2,"was_nudged":false}]}`

fn resumed(saved: Str) -> Session { Session.resume(json.decode_saved<Ledger>(saved)) }

test "a session is saved with every page that isn't blank, and resumes as it was" {
  var session = Session()
  for line in "nudge,1,2,3,1,4,afresh,hint,1,next,nudge,next,palace 9,2,h,3,h".split(',') {
    _ = session.respond(line)
  }

  expect json.encode(session.ledger()) == sample
  expect resumed(sample) == session
}

test "a ledger that's cut short anywhere isn't read" {
  for size in 0..sample.size { expect resumed(sample[..size]) fails json.Error { .. } }
}

// Returns what's wrong with a ledger that has these pages.
fn foul_in(palaces: List<SavedPage>) -> Foul? {
  _ = Session.resume(Ledger { current: 2, palaces }) catch forbidden { return forbidden.foul }
  none
}

fn lodge(sent: List<Int> = [], hints: Size = 0, best: SavedWin? = none) -> SavedPage {
  SavedPage { number: 1, sent, hints, was_nudged: false, best }
}

test "play that the rules forbid is refused, even away from the current palace" {
  route: List<Int> = [1, 2, 3, 1, 4]
  best = SavedWin { sent: route, help: :hints }
  expect foul_in([lodge(route, 1, best)]) is none

  expect foul_in([lodge([each(Int.min_value(), 0, 2, 6, Int.max_value())])]) == :refused_exchange
  expect foul_in([SavedPage { ..lodge([2]), number: 2 }]) == :refused_exchange  // It overflows.
  expect foul_in([lodge(best: SavedWin { ..best, sent: [4] })]) == :refused_exchange
  expect foul_in([lodge(best: SavedWin { ..best, sent: [1, 2] })]) == :false_win
  expect foul_in([lodge(hints: 4)]) == :extra_hints
  expect foul_in([lodge(route)]) == :lost_win
  expect foul_in([lodge(route, 0, best)]) == :lost_win
  expect foul_in([lodge([1]), lodge([5])]) == :repeated
}
