// Reads what the player types.
import ./english
import ./gifts { Gift, Hoard }

pub type Command =
  | send_number(Int)  // This is the number that's printed in the book, and may not be there at all.
  | send_gifts(Hoard)
  | undo
  | restart
  | hint
  | nudge
  | next
  | visit(Int)
  | palaces
  | look
  | help
  | quit

pub type Mistake = not_understood | uncounted(Gift) | too_many(Gift)

const separators = ascii_set(" \t,+")

pub fn parse(line: Str) -> Command {
  // A line of digits is read as that number.
  claim if line.bytes.all(byte => byte.is_digit()) and line.to_int() is some(number) {
    succeeds and result == :send_number(number)
  }

  lowered = line.lower_ascii()
  words = lowered.split_in(separators).filter(word => not word.is_empty())
  match words {
    [] | ["look" | "l"] => :look
    ["undo" | "u"] => :undo
    ["restart"] => :restart
    ["hint" | "h"] => :hint
    ["nudge"] => :nudge
    ["next"] => :next
    ["palace" | "palaces"] => :palaces
    ["palace", number] => :visit(number.to_int() else fail Mistake.not_understood)
    ["help" | "?"] => :help
    ["quit" | "q" | "exit"] => :quit
    ["send", ..] => parse_sending(words[1..])
    else => parse_sending(words)
  }
}

fn parse_sending(words: [Str]) -> Command {
  if words is [word] and word.to_int() is some(number) { return :send_number(number) }

  var sent = Hoard {}, rest = words
  while not rest.is_empty() {
    if rest[0] == "and" { rest = rest[1..] }
    if rest.first() is some("the") { rest = rest[1..] }
    count = rest.first().map(word => parse_count(word)) else fail Mistake.not_understood
    if count is not none { rest = rest[1..] }
    name = rest.first() else fail Mistake.not_understood
    gift = parse_gift(name)
    if count is none and name == gift.plural { fail Mistake.uncounted(gift) }
    rest = rest[1..]

    edit total = sent.counts[Int(gift)]
    total = u8.of(i128(total) + (count else 1)) else fail Mistake.too_many(gift)
  }

  if sent.size() == 0 { fail Mistake.not_understood }
  :send_gifts(sent)
}

fn parse_count(word: Str) -> Size? {
  if word is "a" | "an" { return 1 }
  Size.of(try (word.to_int() else english.number_words.find(word)))
}

fn parse_gift(word: Str) -> Gift {
  Gift.all.first_where(gift => word == gift.name or word == gift.plural)
    else fail Mistake.not_understood
}
