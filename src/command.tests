test "case and spacing don't matter" {
  expect parse("  UnDo\t") == :undo and parse("") == :look and parse("Send  3") == :send_number(3)
}

test parse {
  "look"      => :look
  "l"         => :look
  "undo"      => :undo
  "u"         => :undo
  "restart"   => :restart
  "afresh"    => :afresh
  "moves"     => :moves
  "best"      => :best
  "hint"      => :hint
  "h"         => :hint
  "nudge"     => :nudge
  "next"      => :next
  "palace"    => :palaces
  "palaces"   => :palaces
  "palace 12" => :visit(12)
  "help"      => :help
  "?"         => :help
  "quit"      => :quit
  "q"         => :quit
  "exit"      => :quit
}

test "gifts can be named in several ways" {
  line = each(
    "send two peacocks and a giraffe",
    "1 giraffe + 2 peacocks",
    "the giraffe and the two peacocks",
    "  Send, 2 peacocks, 0 fountains, 1 giraffe,",
    "peacock, peacock, and the giraffe",
  )
  expect parse(line) == :send_gifts(Hoard.of([:peacock, :peacock, :giraffe]))
}

test "a line that's only partly understood sends nothing" {
  line =
    each("send", "1 2", "two", "harp and", "a harp and a llama", "-1 harp", "0 harps", "undo 2")
  expect parse(line) fails :not_understood
}

test "a huge count doesn't wrap around" {
  expect parse(each("258 peacocks", "255 peacocks and 3 peacocks")) fails :too_many(:peacock)
}

test "the game's own wording reads back" (sent: Hoard) {
  if sent.size() > 0 {
    expect parse("send {english.hoard(sent)}") == :send_gifts(sent)
  }
}

test "no line causes a panic" (line: Text) {
  _ = parse(line) catch _mistake { return }
}

// Lists of gifts are drawn from their parts, so that what each means is known without reading it.
type Spelled = Int where 0 <= it <= 10
type Dozens = Int where 0 <= it <= 60

type Lead =
  | bare
  | the
  | article
  | spelled(Spelled)
  | digits(Dozens)
  | vague(Vague)
  | stray(Spelled, is_spelled: Bool, Joiner)  // a number that's an item of its own, as in "2, harp"

type Vague = some_of | both | every_one | several

table Joiner | text: Str {
  word       | " and "
  comma      | ", "
  plus       | " + "
  oxford     | ", and "
  tight      | ","
}

data Phrase { lead: Lead, gift: Gift, is_plural: Bool, joiner: Joiner }

fn Phrase.text(self) -> Text {
  lead: Text = match @lead {
    :bare => ""
    :the => "the "
    :article => "{@gift.article} "
    :spelled(count) => "{english.number(count)} "
    :digits(count) => "{count} "
    :vague(:some_of) => "some "
    :vague(:both) => "both "
    :vague(:every_one) => "all "
    :vague(:several) => "several "
    :stray(count, true, joiner) => "{english.number(count)}{joiner.text}"
    :stray(count, false, joiner) => "{count}{joiner.text}"
  }

  "{lead}{if @is_plural { @gift.plural } else { @gift.name }}"
}

// Returns none if the phrase leaves open how many are meant.
fn Phrase.count(self) -> Int? {
  match @lead {
    :spelled(count) => count
    :digits(count) => count
    :article => 1
    :bare | :the if not @is_plural => 1
    else => none
  }
}

type Phrases = List<Phrase> where 1 <= it.size <= 4

test "a list sends just the gifts that it names, and none unless it says how many" (list: Phrases) {
  var line: Text = each("", "send "), named = List<Gift>()
  for index, phrase in list {
    if index > 0 { line.add(phrase.joiner.text) }
    line.add(phrase.text())
    if phrase.count() is some(count) { named += List.filled(count, phrase.gift) }
  }

  if named.is_empty() or list.any(phrase => phrase.count() is none) {
    expect parse(line) fails _
  } else {
    expect parse(line) == :send_gifts(Hoard.of(named))
  }
}
