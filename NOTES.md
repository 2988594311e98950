# Notes

## Open questions about the spec
- **What does "end with one wanted item" allow?** We take it strictly: exactly one of the wanted
  gift, and nothing else in the palace.
- **What happens to an exchange that would overflow a room?** It's refused, and costs nothing. It
  doesn't lose the game. The gifts that are sent leave before the reply arrives, so their places
  count as free.
- **Does "every palace has a solution" hold in the middle of play?** Only from the start. A player
  can reach a dead end, and can always undo out of it.

## Rules that must always hold
1. An exchange takes away exactly the gifts that the book lists, and brings exactly the listed reply.
2. I can't send what I don't own, and a refused exchange changes nothing.
3. No room ever holds more than its limit, and an exchange that I own and have room for is never
   refused.
4. Every palace that I'm given can be won within its room limits.
5. A hint never lies: the exchanges that it names never change its quantity, and its advice is true
   of every way to win.
6. I win when I hold one wanted gift and nothing else, and at no other time.
7. Undo puts everything back exactly as it was.
