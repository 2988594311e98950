// A win, and what makes one better than another.
import ./puzzle { Step }

// These run from the least help to the most.
pub table Help | words: Str {
  unaided      | "unaided"
  hints        | "with hints"
  nudges       | "with nudges"
}

pub data Win { route: List<Step>, help: Help }

// Less help comes first, and then fewer exchanges.
pub fn Win.beats(self, best: Win?) -> Bool {
  claim result == not is_no_worse(best, self)

  other = best else return true
  (Int(@help), @route.size) < (Int(other.help), other.route.size)
}

// As in "5 exchanges, with hints".
pub fn Win.summary(self) -> Text { "{@route.size.with_noun("exchange")}, {@help.words}" }

// The order again, case by case. Any win is better than none.
pub spec fn is_no_worse(kept: Win?, other: Win?) -> Bool {
  theirs = other else return true
  ours = kept else return false
  if ours.help == theirs.help { return ours.route.size <= theirs.route.size }
  ours.help is :unaided or theirs.help is :nudges
}
