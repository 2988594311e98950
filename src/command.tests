test "case and spacing don't matter" {
  expect parse("  UnDo\t") == :undo and parse("") == :look and parse("Send  3") == :send_number(3)
}

test parse {
  "look"      => :look
  "l"         => :look
  "undo"      => :undo
  "u"         => :undo
  "restart"   => :restart
  "hint"      => :hint
  "h"         => :hint
  "nudge"     => :nudge
  "next"      => :next
  "palace"    => :palaces
  "palaces"   => :palaces
  "palace 12" => :visit(12)
  "help"      => :help
  "?"         => :help
  "quit"      => :quit
  "q"         => :quit
  "exit"      => :quit
}

test "gifts can be named in several ways" {
  line = each(
    "send two peacocks and a giraffe",
    "1 giraffe + 2 peacocks",
    "peacock, peacock, and the giraffe",
  )
  expect parse(line) == :send_gifts(Hoard.of([:peacock, :peacock, :giraffe]))
}

test "a line that's only partly understood sends nothing" {
  line =
    each("send", "1 2", "two", "harp and", "a harp and a llama", "-1 harp", "0 harps", "undo 2")
  expect parse(line) fails :not_understood
}

test "a huge count doesn't wrap around" {
  expect parse(each("258 peacocks", "255 peacocks and 3 peacocks")) fails :too_many(:peacock)
}

test "the game's own wording reads back" (sent: Hoard) {
  if sent.size() > 0 {
    expect parse("send {english.hoard(sent)}") == :send_gifts(sent)
  }
}

test "no line causes a panic" (line: Text) {
  _ = parse(line) catch _mistake { return }
}
