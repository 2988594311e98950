// A win, and what makes one better than another.
import ./puzzle { Step }

pub table Help | words: Str {
  unaided      | "unaided"
  hints        | "with hints"
  nudges       | "with nudges"
}

// More help has a higher rank.
pub table Help.rank(self) -> Int {
  :unaided => 0
  :hints   => 1
  :nudges  => 2
}

pub data Win { route: List<Step>, help: Help }

// Less help comes first, and then fewer exchanges.
pub fn Win.beats(self, best: Win?) -> Bool {
  claim result == not is_no_worse(best, self)

  other = best else return true
  (@help.rank(), @route.size) < (other.help.rank(), other.route.size)
}

// As in "5 exchanges, with hints".
pub fn Win.summary(self) -> Text { "{@route.size.with_noun("exchange")}, {@help.words}" }

// The order again, case by case. Any win is better than none.
pub spec fn is_no_worse(kept: Win?, other: Win?) -> Bool {
  theirs = other else return true
  ours = kept else return false
  if ours.help == theirs.help { return ours.route.size <= theirs.route.size }
  is_more_help(theirs.help, than: ours.help)
}

// This doesn't use `rank`, so that the claims check the ranks too.
pub spec fn is_more_help(help: Help, than: Help) -> Bool {
  help != than and (help is :nudges or than is :unaided)
}
