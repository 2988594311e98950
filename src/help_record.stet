// The help that a player has had in one palace, since first arriving or last beginning afresh.
import ./hint { Hint }
import ./win { Help }

pub data HelpRecord {
  hints: List<Hint> = [],  // These are the ones that have been revealed.
  was_nudged: Bool = false,
  recalled: Help = :unaided,  // Seeing the best win brought this much back.
}

// This is the help that a win would show.
pub fn HelpRecord.grade(self) -> Help {
  if @was_nudged or @recalled is :nudges { return :nudges }
  if not @hints.is_empty() or @recalled is :hints { :hints } else { :unaided }
}
