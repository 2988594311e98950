// What's kept between runs. It holds only what the player did, which is replayed when it's read.
import json { Json }
import ./campaign
import ./win { Help }

// No field has a default, so a file that has lost a part isn't taken for a ledger.
pub data Ledger { current: campaign.Number, palaces: List<SavedPage> }

pub Ledger is Json { is_saved = true }

// `sent` has the exchanges' numbers as the book prints them, and `hints` is how many are revealed.
pub data SavedPage {
  number: campaign.Number,
  sent: List<Int>,
  hints: Size,
  was_nudged: Bool,
  recalled_help: Help?,
  best: SavedWin?,
}

pub data SavedWin { sent: List<Int>, help: Help }

// Why no play could have left a saved page.
pub table Foul     | words: LogLine {
  refused_exchange | "has an exchange that the rules forbid"
  extra_hints      | "has more hints than there are"
  false_win        | "has a best win that doesn't win"
  lost_win         | "has a win that its best win leaves out"
  false_recall     | "recalls help that its best win didn't have"
  repeated         | "is listed twice"
}

pub data Forbidden { number: campaign.Number, foul: Foul }
