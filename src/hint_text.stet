// Puts a hint into words.
import ./english
import ./gifts { Gift, Hoard }
import ./hint { Hint, is_true }
import ./puzzle { Puzzle }
import ./quantity { Quantity, Scale }

pub fn explanation(found: Hint, puzzle: Puzzle, hoard: Hoard) -> Text {
  proved require is_true(found, puzzle.book)

  quantity = found.quantity
  keepers = english.list(found.keepers(puzzle.book).map(entry => "{entry + 1}"))
  goal = Hoard.of([puzzle.wanted])
  effect = match quantity.scale {
    :exact => {
      shift = quantity.shift(puzzle.book[found.changer])
      if shift > 0 { "does: it adds {shift}" } else { "does: it takes away {-shift}" }
    }
    :twos | :threes => "does"
  }

  "Count {formula(quantity)}. Exchanges {keepers} never change {aspect(quantity.scale)}. "
    + "Only exchange {found.changer + 1} {effect}. "
    + "It's {reading(quantity, hoard)} now, and has to end at {reading(quantity, goal)}. "
    + "So {advice(found, puzzle, hoard)}."
}

// A line that keeps a revealed hint up to date.
pub fn reminder(found: Hint, puzzle: Puzzle, hoard: Hoard) -> Text {
  proved require is_true(found, puzzle.book)

  "{formula(found.quantity)} = {reading(found.quantity, hoard)}, so {advice(found, puzzle, hoard)}."
}

// As in "2 x fountains + peacocks - harps".
fn formula(quantity: Quantity) -> Text {
  var text = ""
  for gift in Gift.all.sorted_by(gift => -quantity.weight(gift).sign()) {
    weight = quantity.weight(gift)
    if weight == 0 { continue }
    if weight < 0 { text.add(" - ") } else if not text.is_empty() { text.add(" + ") }
    if weight.abs() > 1 { text.add("{weight.abs()} x ") }
    text.add(gift.plural)
  }

  text
}

table aspect(scale: Scale) -> Str {
  :exact  => "that number"
  :twos   => "whether that's odd or even"
  :threes => "its remainder on dividing by 3"
}

fn reading(quantity: Quantity, hoard: Hoard) -> Text {
  score = quantity.score(hoard)
  match quantity.scale {
    :exact => "{score}"
    :twos => "{score} ({parity(quantity.value(hoard))})"
    :threes => "{score} (remainder {quantity.value(hoard)})"
  }
}

fn parity(remainder: Int) -> Str {
  if remainder == 0 { "even" } else { "odd" }
}

fn advice(found: Hint, puzzle: Puzzle, hoard: Hoard) -> Text {
  proved require is_true(found, puzzle.book)

  uses = found.uses_needed(puzzle, hoard) else return "you can't win from here"
  exchange = "exchange {found.changer + 1}"
  match found.quantity.scale {
    :exact if uses == 0 => "you must leave {exchange} alone"
    :exact => "you need {exchange} exactly {uses.with_noun("more time")}"
    :twos => "you need {exchange} another {uses}, {uses + 2}, {uses + 4}... times"
    :threes => "you need {exchange} another {uses}, {uses + 3}, {uses + 6}... times"
  }
}
