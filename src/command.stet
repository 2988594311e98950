// Reads what the player types.
import ./english
import ./gifts { Gift, Hoard }

pub type Command =
  | send_number(Int)  // This is the number that's printed in the book, and may not be there at all.
  | send_gifts(Hoard)
  | undo
  | restart
  | afresh
  | moves
  | best
  | hint
  | nudge
  | next
  | visit(Int)
  | palaces
  | look
  | help
  | quit

pub type Mistake = not_understood | uncounted(Gift) | too_many(Gift)

const separators = ascii_set(" \t,+")
const list_marks = ascii_set(",+")

pub fn parse(line: Str) -> Command {
  // A line of digits is read as that number.
  claim if line.bytes.all(byte => byte.is_digit()) and line.to_int() is some(number) {
    succeeds and result == :send_number(number)
  }

  lowered = line.lower_ascii()
  match words_in(lowered) {
    [] | ["look" | "l"] => :look
    ["undo" | "u"] => :undo
    ["restart"] => :restart
    ["afresh"] => :afresh
    ["moves"] => :moves
    ["best"] => :best
    ["hint" | "h"] => :hint
    ["nudge"] => :nudge
    ["next"] => :next
    ["palace" | "palaces"] => :palaces
    ["palace", number] => :visit(number.to_int() else fail Mistake.not_understood)
    ["help" | "?"] => :help
    ["quit" | "q" | "exit"] => :quit
    ["send", ..] => parse_sending(lowered.trim_chars(separators).trim_prefix("send"))
    else => parse_sending(lowered)
  }
}

fn words_in(text: Str) -> List<Str> {
  text.split_in(separators).filter(word => not word.is_empty())
}

fn parse_sending(text: Str) -> Command {
  if words_in(text) is [word] and word.to_int() is some(number) { return :send_number(number) }

  // Each item is read by itself, so that a number can't count a gift beyond its comma.
  var sent = Hoard {}
  for item in text.split_in(list_marks) { add_gifts(edit sent, words_in(item)) }
  if sent.size() == 0 { fail Mistake.not_understood }
  :send_gifts(sent)
}

fn add_gifts(edit sent: Hoard, words: [Str]) {
  var rest = words
  while not rest.is_empty() {
    if rest[0] == "and" { rest = rest[1..] }
    if rest.first() is some("the") { rest = rest[1..] }
    count = rest.first().map(word => parse_count(word)) else fail Mistake.not_understood
    if count is not none { rest = rest[1..] }
    name = rest.first() else fail Mistake.not_understood
    gift = parse_gift(name)
    if count is none and name == gift.plural { fail Mistake.uncounted(gift) }
    rest = rest[1..]

    edit total = sent.counts[Int(gift)]
    total = u8.of(i128(total) + (count else 1)) else fail Mistake.too_many(gift)
  }
}

fn parse_count(word: Str) -> Size? {
  if word is "a" | "an" { return 1 }
  Size.of(try (word.to_int() else english.number_words.find(word)))
}

fn parse_gift(word: Str) -> Gift {
  Gift.all.first_where(gift => word == gift.name or word == gift.plural)
    else fail Mistake.not_understood
}
