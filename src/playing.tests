// What the tests that play the game share. Commas separate the lines that a player types.
import ./session { Session }

// These win palace 1, the Breakfast Lodge, and palace 3, the Narrow Folly.
pub const lodge_win = "1,2,3,1,4"
pub const folly_win = "2,4,1,3,2,3,2,5"

// These both win palace 11, which is one of the few that can be won by a longer way.
pub const win_in_18 = "3,5,6,4,3,7,2,4,6,4,6,4,3,7,3,2,4,3"
pub const win_in_20 = "3,5,6,5,7,4,6,2,4,2,3,4,6,4,3,7,3,2,4,3"

// Plays these lines in a new session, and returns it with the answer to the last.
fn play(lines: Str) -> (Session, List<Text>) {
  var session = Session(), answer = List<Text>()
  for line in lines.split(',') { answer = session.respond(line) }
  (session, answer)
}

pub fn session_after(lines: Str) -> Session { play(lines).0 }

// Returns the answer to the last line, without its line breaks.
pub fn answer_to(lines: Str) -> Text { play(lines).1.join(" ") }
