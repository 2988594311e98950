import ./english
import ./playing { answer_to, folly_win, lodge_win, session_after, win_in_18, win_in_20 }

// ---- Exchanges and refusals ----

test "an exchange says what left and what came back" {
  expect answer_to("1,a giraffe and a fountain")
    .starts_with("You send a giraffe and a fountain, and receive three harps.")
}

test "an exchange's gifts do the same as its number" {
  var by_number = Session(each(1, 2, 8))
  var by_gifts = copy by_number
  entry = each(0..4)
  sent = english.hoard(by_number.page.game.puzzle().book[entry].sent)
  expect by_gifts.respond("send {sent}") == by_number.respond("{entry + 1}")
  expect by_gifts == by_number
}

test "a line that names no exchange leaves the game as it was" {
  var session = session_after("1")
  before = copy session.page.game
  _ = session.respond(
    each(
      "hint",
      "nudge",
      "moves",
      "best",
      "look",
      "",
      "help",
      "palaces",
      "llama",
      "2 5",
      "6",
      "a fountain",
      "a giraffe and a peacock",
      "257 giraffes",
    )
  )
  expect session.page.game == before and not session.is_over
}

// The Dower House begins with five teapots, and its book has entries for one and for three.
test "the teapots aren't one teapot" {
  expect answer_to("palace 2,{each("send the teapots", "teapots")},look")
    == answer_to("palace 2,look")
  expect answer_to("palace 2,send the teapots")
    == "The footman won't guess. Give a number, as in two teapots."
}

// A giraffe and a fountain are exchange 2, and a giraffe alone is exchange 5.
test "a no before a comma doesn't leave out the gift that follows" {
  var session = session_after("1")
  _ = session.respond("no, fountain and giraffe")
  expect session == session_after("1")
}

test "a refusal gives its reason" {
  expect answer_to("1,1") == "That takes two peacocks, and you have a peacock. Nothing is sent."
  expect answer_to("three peacocks")
    == "The Book has no entry for three peacocks. It simply isn't done."
  expect answer_to("257 giraffes") == "The Book has no entry for so many giraffes."
  expect answer_to(each("0", "6", "-1")) == "The Book's exchanges are numbered 1 to 5."
}

test "a refusal for want of space names the room and its limit" {
  expect answer_to("palace 2,2")
    == "Her reply would make 7 gifts in the pantry, which holds 6. Nothing is sent."
}

// ---- The list of commands ----

test "the help's example names one exchange of the first palace" {
  expect answer_to("help").starts_with("1, or send two peacocks ")
  expect answer_to("1") == answer_to("send two peacocks")
}

test "the help lists best" { expect answer_to("help").contains("\nbest  ") }

// ---- Undo and moves ----

test "a dead end is pointed out, and undo leads out of it" {
  expect answer_to("5,1").ends_with("Type undo or restart.")
  expect answer_to("5,1,nudge").ends_with("Undo 2 exchanges.")
  expect answer_to("5,1,undo,undo,look") == answer_to("look")
  expect answer_to("5,1,restart,undo") == "There's nothing to undo."
}

test "undo names the exchange that it takes back" {
  expect answer_to("5,1,undo").starts_with("Exchange 1 is agreed never")
  expect answer_to("5,1,undo,undo").starts_with("Exchange 5 is agreed never")
}

test "moves lists the exchanges that stand" {
  expect answer_to("moves") == "Nothing has been sent."
  expect answer_to("1,1,2,3,moves") == "So far: 1 2 3."
  expect answer_to("1,2,undo,moves") == "So far: 1."
}

test "a long list of moves is wrapped" {
  var session = session_after("palace 11,3{",5,2".repeat(20)}")
  expect session.respond("moves") == ["So far: 3{" 5 2".repeat(16)} 5", "2 5 2 5 2 5 2."]
}

// ---- Hints and nudges ----

test "a revealed hint stays on the board, and keeps up with the game" {
  expect answer_to("hint").contains("never change")
  expect not answer_to("look").contains("Hint:")
  expect answer_to("hint,look").contains("Hint:")
  expect answer_to("hint,1,2").cut_text("Hint:").1 != answer_to("hint,look").cut_text("Hint:").1
  expect answer_to("hint,hint,hint,hint").contains("no more to tell")
}

test "a nudge names the next exchange, and how many are left" {
  expect answer_to("1,nudge")
    == "The chamberlain coughs: \"Exchange 2, ma'am.\" You can finish in 4."
}

// ---- Winning ----

// Few palaces have a way to win that isn't a shortest one.
test "a win that took one exchange too many is told the fewest" {
  expect answer_to("palace 161,4,5,2,4,3,6,2,5,2,5,3,1,5,2,4,1,4").contains(
    "You won in 17 exchanges. It can be done in 16. "
      + "This win: 17 exchanges, unaided. Your best: 17 exchanges, unaided. Type next"
  )
}

test "nothing more is sent or hinted after a win" {
  expect answer_to("{lodge_win},1").starts_with("You have what you wanted.")
  expect answer_to("{lodge_win},{each("hint", "nudge")}").ends_with("You've won.")
}

test "after a win, an exchange that isn't in the book is still refused for that" {
  expect answer_to("{lodge_win},9") == "The Book's exchanges are numbered 1 to 5."
  expect answer_to("{lodge_win},9,three peacocks")
    == "The Book has no entry for three peacocks. It simply isn't done."
  expect answer_to("{lodge_win},9,three peacocks,5")
    == "You have what you wanted. Don't start her off again."
}

test "undo and restart still work after a win" {
  expect answer_to("{lodge_win},undo,look") == answer_to("1,2,3,1,look")
  expect answer_to("{lodge_win},restart,look") == answer_to("look")
}

// ---- Going between palaces ----

test "a first visit finds a palace untouched" {
  expect answer_to("1,hint,next") == answer_to("palace 2")
}

test "going to a palace by any means resumes it as it was left" {
  played = "palace 2,1,hint"
  travel = each("palace 2", "palace 1,1,next", "next,palace 9,2,hint,palace 2")
  question = each("look", "moves", "hint", "undo")
  expect answer_to("{played},{travel},{question}") == answer_to("{played},{question}")
}

test "a palace that was left won is still won, and undo still reaches its start" {
  played = "{lodge_win},next,palace 1"
  expect answer_to(played).contains("You won in 5 exchanges.")
  expect answer_to("{played},u,u,u,u,u,look") == answer_to("look")
}

test "a palace that doesn't exist leaves the game as it was" {
  expect answer_to("1,{each("palace 0", "palace x", "palace 9223372036854775808")},look")
    == answer_to("1,look")
  expect answer_to("palace {Int.max_value()},next") == "There are, at last, no more palaces."
}

test "the palaces are numbered from 1" {
  played = "1,{each("palace 0", "palace -3", "palace 0,palace -3")}"
  expect answer_to(played) == "The palaces are numbered from 1."
  expect answer_to("{played},moves") == "So far: 1."
}

test "two palaces that are the same puzzle each have their own help and wins" {
  played = "palace 108,nudge,palace 3,{folly_win}"
  expect answer_to(played).contains("This win: 8 exchanges, unaided.")
  expect answer_to("{played},palace 108,best") == "You haven't won here yet."

  list = answer_to("{played},palace 108,best,palaces")
  expect not list.contains("108") and list.ends_with("Palaces won: 1.")
}

// ---- A win's help, and beginning afresh ----

// Returns what the last answer says of this win and the best one.
fn standing(lines: Str) -> Text {
  (answer_to(lines).cut_text("This win: ").1 else "no win").cut_text(" Type next").0
}

test "undo, restart and leaving never clear help" {
  escape = each("1,undo", "5,restart", "next,palace 1", "palace 1")
  expect standing("hint,{escape},{lodge_win}").starts_with("5 exchanges, with hints.")
  expect standing(
    "{each("nudge", "hint,nudge", "nudge,hint", "5,nudge,undo")},{escape},{lodge_win}"
  ) == "5 exchanges, with nudges. Your best: 5 exchanges, with nudges."
}

test "help in another palace, or asked for after a win, doesn't count" {
  expect standing(each("next,hint,nudge,palace 1,{lodge_win}", "{lodge_win},hint,nudge,undo,4"))
    == "5 exchanges, unaided. Your best: 5 exchanges, unaided."
}

test "help after undoing a win counts against the next win alone" {
  expect standing("{lodge_win},undo,nudge,4")
    == "5 exchanges, with nudges. Your best: 5 exchanges, unaided."
}

test "the best win has the least help, and then the fewest exchanges" {
  expect standing("palace 11,{win_in_20},restart,hint,{win_in_18}")
    == "18 exchanges, with hints. Your best: 20 exchanges, unaided."
  expect standing("palace 11,hint,{win_in_20},restart,nudge,{win_in_18}")
    == "18 exchanges, with nudges. Your best: 20 exchanges, with hints."
  expect standing("palace 11,{win_in_20},restart,{win_in_18}")
    == "18 exchanges, unaided. Your best: 18 exchanges, unaided."
  expect standing("palace 11,{win_in_18},restart,{win_in_20}")
    == "20 exchanges, unaided. Your best: 18 exchanges, unaided."
}

test "afresh shows the palace as on first arrival, and leaves the others alone" {
  expect answer_to("next,1,hint,nudge,afresh") == answer_to("next")
  expect answer_to("1,hint,afresh,hint") == answer_to("hint")
  expect answer_to("1,hint,next,afresh,palace 1") == answer_to("1,hint,palace 1")
}

test "afresh clears help, and keeps the best win" {
  expect standing("nudge,{lodge_win},afresh,{lodge_win}")
    == "5 exchanges, unaided. Your best: 5 exchanges, unaided."
  expect standing("{lodge_win},hint,nudge,undo,4,afresh,next,palace 1,hint,{lodge_win}")
    == "5 exchanges, with hints. Your best: 5 exchanges, unaided."
  expect standing("palace 11,{win_in_20},restart,hint,{win_in_18},afresh,{win_in_18}")
    == "18 exchanges, unaided. Your best: 18 exchanges, unaided."
}

// ---- What best lists ----

const nudged_best = "Your best: 5 exchanges, with nudges. It went: 1 2 3 1 4."
const hinted_best = "Your best: 5 exchanges, with hints. It went: 1 2 3 1 4."
const costs_nudges = "Having seen it, you count as playing with nudges until you type afresh."
const costs_hints = "Having seen it, you count as playing with hints until you type afresh."

test "best has nothing to show before a win, and takes nothing after it" {
  expect answer_to(each("best", "1,2,BEST")) == "You haven't won here yet."
  expect answer_to("1,2,best 2").starts_with("The footman looks blank.")
  expect answer_to("best,1,2,BEST,best 2,moves") == "So far: 1 2."
}

test "best lists this palace's best win, whatever has happened since" {
  since = each("look", "undo", "restart,5", "afresh", "next,best,palace 1")
  expect answer_to("5,undo,{lodge_win},{since},best")
    == "Your best: 5 exchanges, unaided. It went: 1 2 3 1 4."
  expect answer_to("5,undo,{lodge_win},best,next,best") == "You haven't won here yet."
  expect answer_to("nudge,{lodge_win},{since},best")
    == if since == "afresh" { "{nudged_best} {costs_nudges}" } else { nudged_best }
}

test "best lists the earlier of two equal wins" {
  played = "palace 2,1,2,3,1,3,2,1,restart,1,3,2,1,3,2,1,best"
  expect answer_to(played) == "Your best: 7 exchanges, unaided. It went: 1 2 3 1 3 2 1."
  expect answer_to("{played},moves") == "So far: 1 3 2 1 3 2 1."
}

test "best lists a longer win that had less help" {
  expect answer_to("palace 11,{win_in_20},restart,hint,{win_in_18},best")
    == "Your best: 20 exchanges, unaided. It went: 3 5 6 5 7 4 6 2 4 2 3 4 6 4 3 7 3 2 4 3."
}

test "a long best win is wrapped" {
  var session = session_after("palace 11,3{",5,2".repeat(10)}{win_in_18[1..]}")
  expect session.respond("best") == [
    "Your best: 38 exchanges, unaided.",
    "It went: 3{" 5 2".repeat(10)} 5 6 4 3 7 2 4 6 4 6 4 3 7",
    "3 2 4 3.",
  ]
}

// ---- The help that best brings back ----

test "a helped win can't be copied from best to pass for a better one" {
  escape = each("look", "1,undo", "5,restart", "next,palace 1", "hint", "best")
  expect standing("nudge,{lodge_win},afresh,best,{escape},{lodge_win}")
    == "5 exchanges, with nudges. Your best: 5 exchanges, with nudges."
  expect standing("hint,{lodge_win},afresh,best,{escape},{lodge_win}")
    == "5 exchanges, with hints. Your best: 5 exchanges, with hints."
}

test "best never lessens help, and reveals no hint" {
  expect standing("hint,{lodge_win},afresh,{each("nudge,best", "best,nudge")},{lodge_win}")
    == "5 exchanges, with nudges. Your best: 5 exchanges, with hints."
  question = each("look", "hint")
  expect answer_to("hint,{lodge_win},afresh,best,{question}") == answer_to(question)
}

test "an unaided best win can be looked at and then shortened" {
  expect standing("palace 11,{win_in_20},{each("restart", "afresh")},best,{win_in_18}")
    == "18 exchanges, unaided. Your best: 18 exchanges, unaided."
}

test "afresh clears the help that best brought back" {
  expect standing("nudge,{lodge_win},afresh,best,afresh,{lodge_win}")
    == "5 exchanges, unaided. Your best: 5 exchanges, unaided."
}

test "best says that it costs an unaided win, once" {
  var session = session_after("nudge,{lodge_win},best,afresh,1,2,3,1")
  expect session.respond("best")
    == ["Your best: 5 exchanges, with nudges.", "It went: 1 2 3 1 4.", costs_nudges]
  expect session.respond("best").join(" ") == nudged_best
  expect session.respond("4").join(" ").contains("This win: 5 exchanges, with nudges.")
}

test "best names the help that it brings back" {
  expect answer_to("hint,{lodge_win},afresh,best") == "{hinted_best} {costs_hints}"
  expect answer_to("nudge,{lodge_win},afresh,hint,best") == "{nudged_best} {costs_nudges}"
}

test "best tells of no cost when there's none" {
  expect answer_to("nudge,{lodge_win},best") == nudged_best
  expect answer_to("hint,{lodge_win},afresh,best,afresh,nudge,best") == hinted_best
  expect answer_to("nudge,{lodge_win},afresh,best,afresh,{lodge_win},afresh,best")
    == "Your best: 5 exchanges, unaided. It went: 1 2 3 1 4."
}
