// Finds the hints that are easiest to count in one's head.
//
// Its results are frozen. The generator consults it, and a ledger only counts the revealed hints.
import ./etiquette { Exchange }
import ./gifts { Gift, gift_kinds }
import ./hint { Hint, is_true }
import ./puzzle { Entry, Puzzle }
import ./quantity { Quantity, Scale }

const most_hints = 3

// A quantity's effort is the sum of its weights, ignoring their signs.
const most_effort = 9

type Weights = [i8; gift_kinds]

// Returns hints about different exchanges, simplest first.
pub fn hints_for(puzzle: Puzzle) -> List<Hint> {
  claim every found in result { is_true(found, puzzle.book) }
  claim result.size <= 3
  claim every j in 0..result.size {
    every i in 0..j { result[i].changer != result[j].changer }
  }

  var hints = List<Hint>()
  for effort in 1..=most_effort {
    for weights in weightings(puzzle.gifts(), effort) {
      for scale in Scale.all {
        quantity = Quantity { weights, scale }
        if not reads_well(quantity) { continue }
        found = Hint.of(quantity, puzzle.book) else continue
        if hints.any(other => other.changer == found.changer) { continue }
        if is_obvious(found.changer, puzzle.book) or is_vague(found, puzzle) { continue }

        hints.push(found)
        if hints.size == most_hints { return hints }
      }
    }
  }

  hints
}

// Returns every way to weigh these gifts that takes exactly this much effort.
fn weightings(gifts: [Gift], effort: Int) -> List<Weights> {
  first = gifts.first() else return if effort == 0 { [[0; gift_kinds]] } else { [] }

  var all = List<Weights>()
  for weight in reverse -effort..effort + 1 {
    var rest = weightings(gifts[1..], effort - weight.abs())
    for edit weights in rest { weights[Int(first)] = i8(weight) }
    all.append(rest)
  }

  all
}

// Of the weights that say the same thing, this picks the smallest and the most positive.
fn reads_well(quantity: Quantity) -> Bool {
  quantity.weights.sum(weight => Int(weight)) >= 0 and match quantity.scale {
    :exact => true
    :twos => quantity.weights.all(weight => 0 <= weight <= 1)
    :threes => quantity.weights.all(weight => -1 <= weight <= 1)
  }
}

// "An even number of times, or never" doesn't help anyone to begin.
fn is_vague(found: Hint, puzzle: Puzzle) -> Bool {
  proved require is_true(found, puzzle.book)

  found.quantity.scale != :exact and found.uses_needed(puzzle, puzzle.start) == 0
}

// If no other exchange changes the count of some gift, anyone can see how often to make this one.
fn is_obvious(changer: Entry, book: [Exchange]) -> Bool {
  Gift.all.any(gift => {
    changes(book[changer], gift) and book.count(exchange => changes(exchange, gift)) == 1
  })
}

fn changes(exchange: Exchange, gift: Gift) -> Bool {
  exchange.sent.count(gift) != exchange.reply.count(gift)
}
