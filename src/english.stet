// Puts gifts and numbers into words.
import unicode/wrapping
import ./gifts { Gift, Hoard }

const line_width = 76.0

pub const number_words: List<Text> = [
  "no", "one", "two", "three", "four", "five", "six", "seven", "eight", "nine", "ten",
]

pub fn number(n: Int) -> Text { number_words.get(n) else "{n}" }

// As in "a, b and c".
pub fn list(items: [Text]) -> Text {
  match items {
    [.., _, last] => "{items[..items.size - 1].join(", ")} and {last}"
    else => items.join("")
  }
}

// As in "an elephant" or "two harps".
pub fn amount(gift: Gift, count: Int) -> Text {
  if count == 1 { "{gift.article} {gift.name}" } else { "{number(count)} {gift.plural}" }
}

// As in "an elephant and two harps".
pub fn hoard(gifts: Hoard) -> Text {
  list(gifts.kinds().map(gift => amount(gift, gifts.count(gift))))
}

pub fn paragraph(text: Str) -> List<Text> {
  wrapping.at_spaces(text, line_width, line => F64(line.size))
}

expect hoard(Hoard.of([:harp, :elephant, :harp, :walrus])) == "an elephant, a walrus and two harps"
expect amount(:walrus, 0) == "no walruses" and amount(:walrus, 11) == "11 walruses"
