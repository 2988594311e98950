# Notes

## Rules that must always hold
1. An exchange takes away exactly the gifts that the book lists, and brings exactly the listed reply.
2. I can't send what I don't own, and a refused exchange changes nothing.
3. No room ever holds more than its limit, and an exchange that I own and have room for is never
   refused.
4. Every palace that I'm given can be won from its start, within its room limits.
5. A hint never lies: the exchanges that it names never change its quantity, and its advice is true
   of every way to win.
6. I win when I hold one wanted gift and nothing else, and at no other time.
7. Undo puts every gift back exactly as it was.
8. A line that I type makes no exchange but the one that it names. A hint, a nudge, a look, `best` or
   a line that isn't understood leaves my gifts, my exchanges and my best win as they were.
9. A nudge never lies, and nor does the verdict on a win: "it can't be done" means that there's no
   way, and the lengths that they give are the shortest.
10. The same number always gives me the same palace, in this version and in every later one. Ledgers
    depend on it, so whatever decides which palace is invented is frozen.
11. Coming back to a palace, in this run or from my saved ledger, gives me exactly what I left, and
    play in one palace never changes another.
12. A win never shows less help than I had: it's unaided only if the game told me nothing about how,
    or whether, I could still win there, beyond the plain board, since I first arrived or began
    afresh. The verdict under a win, such as "It can be done in 18.", isn't help. Seeing my
    best win counts as the help that it had, so seeing an unaided one is free. `best` tells me
    whenever it raises my help, and at no other time.
13. My best win is one that I really made in that palace, and is never lost or replaced by a worse
    one. `best` lists exactly its exchanges, and they win the palace from its start.
14. With a ledger, whatever I've been shown is already saved, so a FILE that plainly can't be saved
    is refused before any play. Refusing a FILE creates and changes nothing, a save that fails leaves
    the last good ledger, and no save overwrites what something else wrote before that save began.
15. A ledger that an earlier version saved still opens, with everything in it.

## Other rules that a player would notice
- The same gifts never have two entries in a book, so naming the gifts names one exchange. They have
  to match an entry exactly, and one line makes at most one exchange.
- A plural needs its number: "the two peacocks" is two, and "the peacocks" sends nothing.
- A number counts the gift right after it. A comma or a plus in between, as in "2, peacock", isn't
  understood.
- A hint's quantity is a count with weights, its parity, or its remainder on dividing by 3.
- A revealed hint stays on the board and follows the game, through undo and restart.
- The game says when nothing can be sent, which is part of the plain board and isn't help. It only
  tells of other dead ends by a hint or a nudge.
- After a win, nothing more is sent or hinted, but undo and restart still work.
- A palace where I've only had a hint or a nudge has no mark in the list, but keeps that help.
- A missing ledger is created, and a PALACE on the command line is saved, before the first board.
- While two hard links still name one ledger, a game on either keeps a game on the other out.
- Another file that's moved into a ledger's place is a change, even if it has the same bytes. Writing
  the same bytes into the ledger itself isn't.
- A ledger that's made read-only during play hasn't changed, but its next save is denied.
- A line that changes nothing, such as `look`, isn't saved, so it's answered even if FILE has changed.
- The shortest win of an invented palace takes 8 to 11 exchanges if it's short, 11 to 15 if it's
  medium, and 16 to 22 if it's long.
- Case doesn't matter, a blank line shows the board, and the end of input quits.
