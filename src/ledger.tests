import ./playing { lodge_win, session_after, win_in_18, win_in_20 }
import ./session { Session }

// This is what the first version with a ledger saved, and every later one has to open it.
const sample = `{"current":9,"palaces":[`
  + `{"number":1,"sent":[1],"hints":1,"was_nudged":false,`
  + `"best":{"sent":[1,2,3,1,4],"help":"nudges"}},`
  + `{"number":2,"sent":[],"hints":0,"was_nudged":true},`
  + `{"number":9,"sent":[2,3],"hints":2,"was_nudged":false}]}`

fn resumed(saved: Str) -> Session { Session.resume(json.decode_saved<Ledger>(saved)) }

test "a session is saved with every page that isn't blank, and resumes as it was" {
  session = session_after("nudge,{lodge_win},afresh,hint,1,next,nudge,next,palace 9,2,h,3,h")
  expect json.encode(session.ledger()) == sample
  expect resumed(sample) == session
}

test "a ledger that's cut short anywhere isn't read" {
  for size in 0..sample.size { expect resumed(sample[..size]) fails json.Error { .. } }
}

// Returns what's wrong with a ledger that has these pages.
fn foul_in(palaces: List<SavedPage>) -> Foul? {
  _ = Session.resume(Ledger { current: 2, palaces }) catch forbidden { return forbidden.foul }
  none
}

fn lodge(sent: List<Int> = [], hints: Size = 0, best: SavedWin? = none) -> SavedPage {
  SavedPage { number: 1, sent, hints, was_nudged: false, recalled_help: none, best }
}

fn lodge_route() -> List<Int> { lodge_win.split(',').filter_map(line => line.to_int()) }

test "play that the rules forbid is refused, even away from the current palace" {
  route = lodge_route()
  best = SavedWin { sent: route, help: :hints }
  expect foul_in([lodge(route, 1, best)]) is none

  expect foul_in([lodge([each(Int.min_value(), 0, 2, 6, Int.max_value())])]) == :refused_exchange
  expect foul_in([SavedPage { ..lodge([2]), number: 2 }]) == :refused_exchange  // It overflows.
  expect foul_in([lodge(best: SavedWin { ..best, sent: [4] })]) == :refused_exchange
  expect foul_in([lodge(best: SavedWin { ..best, sent: [1, 2] })]) == :false_win
  expect foul_in([lodge(hints: 4)]) == :extra_hints
  expect foul_in([lodge(route)]) == :lost_win
  expect foul_in([lodge(route, 0, best)]) == :lost_win
  expect foul_in([lodge([1]), lodge([5])]) == :repeated
}

test "recalled help is refused unless the best win had it" {
  help = each(Help.all)
  recalled_help = each(Help.all)
  won = lodge(best: SavedWin { sent: lodge_route(), help })
  foul = foul_in([SavedPage { ..won, recalled_help }])
  if recalled_help == help and help != :unaided {
    expect foul is none
  } else {
    expect foul == :false_recall
  }

  expect foul_in([SavedPage { ..lodge(), recalled_help }]) == :false_recall
}

// The model repeats README.md's rules for help and best wins, and shares no code with the game on
// purpose. It learns what happened only from the game's replies.
type ModelPage {
  sent: List<Text> = [],
  is_won: Bool = false,
  help: Size = 0,             // This is a position in `help_words`.
  wins: List<ModelWin> = [],  // It keeps every win, in order.
}

type ModelWin { help: Size, sent: List<Text> }

const help_words = ["unaided", "with hints", "with nudges"]

fn ModelPage.follow(edit self, line: Str, reply: Str) {
  if reply.starts_with("You send") {
    @sent.push(line)
    @is_won = reply.contains("You won")
    if @is_won { @wins.push(ModelWin { help: @help, sent: @sent }) }
  }

  if line == "best" { expect reply == @best_reply() }
  if line == "best" and @best() is some(best) { @help = max(@help, best.help) }
  if line == "hint" and not @is_won { @help = max(@help, 1) }
  if line == "nudge" and not @is_won { @help = 2 }
  if line == "afresh" { @help = 0 }
  if line == "undo" { _ = @sent.pop() }
  if line is "restart" | "afresh" { @sent.clear() }
  if line is "undo" | "restart" | "afresh" { @is_won = false }
}

// The sort is stable, so the earlier of two equal wins comes first.
fn ModelPage.best(self) -> ModelWin? { @wins.sorted_by(won => (won.help, won.sent.size)).first() }

fn ModelPage.best_reply(self) -> Text {
  best = @best() else return "You haven't won here yet."
  words = help_words[best.help]
  listing = "Your best: {best.sent.size} exchanges, {words}. It went: {best.sent.join(" ")}."
  if best.help <= @help { return listing }
  "{listing} Having seen it, you count as playing {words} until you type afresh."
}

fn ModelPage.marks(self) -> Text {
  var marks = List<Text>()
  if @best() is some(best) {
    marks.push("won in {best.sent.size}, {help_words[best.help]}")
  }

  if @sent.size > 0 and not @is_won { marks.push("in progress, {@sent.size} sent") }
  marks.join("; ")
}

// The lodge can only be won in one way, so just palace 11 tries wins of different lengths.
table Place | number: campaign.Number | short_win: Str | long_win: Str {
  lodge     | 1                       | lodge_win      | lodge_win
  looped    | 11                      | win_in_18      | win_in_20
}

type Word = undo | restart | afresh | hint | nudge | best
type Numeral = Int where 1 <= it <= 5
type Aid = hint | nudge

type Action =
  | say(Word)
  | send(Numeral)
  | win(is_short: Bool)
  | win_and_begin_afresh(Aid)
  | best_after(Word)
  | visit(Place)
  | run_again

type Actions = List<Action> where it.size <= 20

test "play across palaces and runs agrees with a plain model" (actions: Actions) {
  var session = Session(), model = [ModelPage {}, ModelPage {}], here = Place.lodge
  for action in actions {
    if action is :visit(place) { here = place }
    if action is :run_again { session = resumed(json.encode(session.ledger())) }
    lines: Text = match action {
      :say(word) => word.name
      :send(numeral) => "{numeral}"
      :win(is_short) => "restart,{if is_short { here.short_win } else { here.long_win }}"
      :win_and_begin_afresh(aid) => "afresh,{aid.name},{here.short_win},afresh"
      :best_after(word) => "{word.name},best"
      :visit(place) => "palace {place.number}"
      :run_again => "look"
    }

    for line in lines.split(',') {
      model[Int(here)].follow(line, session.respond(line).join(" "))
    }

    page = model[Int(here)]
    expect session.respond("moves").join(" ")
      == if page.sent.is_empty() {
        "Nothing has been sent."
      } else {
        "So far: {page.sent.join(" ")}."
      }

    if page.is_won {
      expect session.respond("look")
        .join(" ")
        .contains("This win: {page.sent.size} exchanges, {help_words[page.help]}.")
    }

    list = session.respond("palaces")
    for place in Place.all {
      row = list.first_where(line => line.starts_with("{place.number}  ")) else ""
      expect (row.split_text("  ").get(2) else "") == model[Int(place)].marks()
    }
  }
}
