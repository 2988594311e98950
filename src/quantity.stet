// A number that's worked out from the gifts in a palace, and what exchanges do to it.
import ./etiquette { Exchange, is_outcome }
import ./gifts { Gift, Hoard, gift_kinds }

// What matters about a score: all of it, whether it's odd, or its remainder on dividing by three.
pub type Scale = exact | twos | threes

pub fn Scale.reduce(self, score: Int) -> Int {
  claim is_congruent(self, result, score)
  claim if self == :twos { 0 <= result < 2 } else if self == :threes { 0 <= result < 3 }

  match self {
    :exact => score
    :twos => score.floor_mod(2)
    :threes => score.floor_mod(3)
  }
}

// Weights and counts are a byte each, so two scores never differ by more than this.
const widest_gap = gift_kinds * 255 * 256

pub type Gap = Int where -widest_gap <= it <= widest_gap

// Returns how many times `shift` has to be added to make `gap`, on this scale, if it can be done.
pub fn Scale.times_to_cover(self, gap: Gap, shift: Gap) -> Int? {
  require @reduce(shift) != 0

  match self {
    :exact => if gap % shift == 0 and gap / shift >= 0 { gap / shift } else { none }
    :twos => gap.floor_mod(2)
    :threes => (if shift.floor_mod(3) == 1 { gap } else { -gap }).floor_mod(3)
  }
}

// The weights say what each gift scores, in the order of `Gift.all`.
pub data Quantity { weights: [i8; gift_kinds], scale: Scale }

pub fn Quantity.weight(self, gift: Gift) -> Int { @weights[Int(gift)] }

pub fn Quantity.score(self, hoard: Hoard) -> Int {
  Gift.all.sum(gift => @weight(gift) * hoard.count(gift))
}

pub fn Quantity.value(self, hoard: Hoard) -> Int { @scale.reduce(@score(hoard)) }

// Returns how much an exchange adds to the score.
pub fn Quantity.shift(self, exchange: Exchange) -> Int {
  @score(exchange.reply) - @score(exchange.sent)
}

pub fn Quantity.is_kept_by(self, exchange: Exchange) -> Bool {
  @scale.reduce(@shift(exchange)) == 0
}

// Whatever the palace holds, an exchange changes the quantity if and only if it isn't said to keep
// it.
pub proof fn kept_means_unchanged(
  quantity: Quantity,
  exchange: Exchange,
  before: Hoard,
  after: Hoard,
) {
  require is_outcome(exchange, before, after)
  claim quantity.score(after) == quantity.score(before) + quantity.shift(exchange)
  claim quantity.is_kept_by(exchange) == (quantity.value(after) == quantity.value(before))
}

pub spec fn is_congruent(scale: Scale, a: Int, b: Int) -> Bool {
  match scale {
    :exact => a == b
    :twos => (a - b) % 2 == 0
    :threes => (a - b) % 3 == 0
  }
}

pub proof fn times_are_right(scale: Scale, gap: Gap, shift: Gap, times: Int) {
  require scale.reduce(shift) != 0, times >= 0, is_congruent(scale, gap, times * shift)
  claim scale.times_to_cover(gap, shift) is some(found) and is_congruent(scale, found, times)
}
