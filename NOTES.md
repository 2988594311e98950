# Notes

## Open questions about the spec
- **What does "end with one wanted item" allow?** We take it strictly: exactly one of the wanted
  gift, and nothing else in the palace.
- **What happens to an exchange that would overflow a room?** It's refused, and costs nothing. It
  doesn't lose the game. The gifts that are sent leave before the reply arrives, so their places
  count as free.
- **Does "every palace has a solution" hold in the middle of play?** Only from the start. A player
  can reach a dead end, and can always undo out of it.
- **Should "send the peacocks" send all that the player has?** We don't guess, and ask for a number.
  It could mean all of them, or as many as an entry in the book takes.

## Rules that must always hold
1. An exchange takes away exactly the gifts that the book lists, and brings exactly the listed reply.
2. I can't send what I don't own, and a refused exchange changes nothing.
3. No room ever holds more than its limit, and an exchange that I own and have room for is never
   refused.
4. Every palace that I'm given can be won within its room limits.
5. A hint never lies: the exchanges that it names never change its quantity, and its advice is true
   of every way to win.
6. I win when I hold one wanted gift and nothing else, and at no other time.
7. Undo puts everything back exactly as it was.
8. A line that I type makes no exchange but the one that it names. A hint, a nudge, a look or a line
   that isn't understood leaves my game as it was.
9. A nudge never lies, and nor does the verdict on a win: "it can't be done" means that there's no
   way, and the lengths that they give are the shortest.
10. The same number always gives me the same palace, in this version and in every later one.

## Other rules that a player would notice
- Every gift takes one place, and each kind belongs in one room, which it may share with other kinds.
- The same gifts never have two entries in a book, so naming the gifts names one exchange. They have
  to match an entry exactly, and one line makes at most one exchange.
- A plural needs its number: "the two peacocks" is two, and "the peacocks" sends nothing.
- A number counts the gift right after it. A comma or a plus in between, as in "2, peacock", isn't
  understood.
- A palace has at most three hints, each about a different exchange, simplest first. They're free.
- A hint's quantity is a count with weights, its parity, or its remainder on dividing by 3.
- A revealed hint stays on the board and follows the game, through undo and restart. Going to a
  palace, even the same one, starts it afresh with no hints.
- The game says when nothing can be sent. It only tells of other dead ends by a hint or a nudge.
- After a win, nothing more is sent or hinted, but undo and restart still work.
- No palace is locked, and nothing is saved.
- Invented palaces go short, medium and long in turn: 8 to 11 exchanges, 11 to 15, and 16 to 22.
- Case doesn't matter, a blank line shows the board, and the end of input quits.
