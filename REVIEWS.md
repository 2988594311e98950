# Reviews

## 2027-01-07, at 2cc956f
I found no bug in play, hints, nudges or `best`. The four below are all about the ledger's file, and
none comes up with an ordinary FILE that's left alone. Commas separate typed lines.

### What I tried
- 900,000 random lines through the built game, in 600 ledgers of six runs each, against a model with
  its own rules and solver. Boards, refusals, nudges' counts, verdicts, help, `moves` and `best` all
  agreed, over about 59,000 wins. Palaces 1,000 to 40,999 and the largest all open.
- Odd lines: CR LF, a byte-order mark, NUL, signs, huge counts, stray commas, and the game's own
  output piped back in. None made an exchange that it didn't name.
- A ledger saved by the build before `best`, which opens with everything in it.
- Ledgers that are cut at each byte, edited, read-only, oddly named, reached by links, or deleted or
  replaced during play. A pipe and a folder as FILE, and closed standard streams.

### Bugs, worst first
**1. A ledger that's copied over the one in use is overwritten without a word.**
- Input: win palace 1 (`1`, `2`, `3`, `1`, `4`) with `--ledger backup`, and quit. Start a game with
  `--ledger book` and type `5`. While it waits, run `cp backup book`. Then type `1`.
- Right answer: the save fails with exit code 1, and `book` keeps the win. NOTES.md: "If another file
  takes a ledger's place during play, the next save fails and leaves that file alone." That's what
  happens with `mv`, and `cp` is the usual way to restore a backup.
- What it did: it played on, and exited with 0. In the next run, `best` prints `You haven't won here
  yet.` Text written by `echo shopping > book` is lost in the same way.

**2. A hard link to a ledger silently becomes a second ledger.**
- Input: with `--ledger a`, type `1` and quit. Run `ln a b`. With `--ledger a`, type `2`, `3`, `1`,
  `4`, which wins, and quit. With `--ledger b`, type `best`, `moves`.
- Right answer: the win in 5, or else a refusal. NOTES.md: "A link to a ledger is the same ledger."
  If that means only symbolic links, which work, it should say so.
- What it did: it printed `You haven't won here yet.` and `So far: 1.` Also, once a game on `a` has
  saved, a second game on `b` isn't refused, and each keeps its own play.

**3. A ledger in a read-only folder isn't refused at the start.**
- Input: a good, writable ledger `ro/book` with palace 1 won, and `chmod 555 ro`. Without root's
  right to ignore permissions, start with `--ledger ro/book`, and type `undo`.
- Right answer: a refusal before any board, since no save can work. NOTES.md: "A ledger that can be
  read but not written is refused at the start." A read-only file is refused in that way.
- What it did: it showed the palace and answered `best`, and then ended at `undo` with `can't save
  "ro/book": access is denied`. Nothing was lost.

**4. A missing FILE that ends in a slash is created under another name, and can't be played.**
- Input: `--ledger saves/`, where there's no `saves`. Type `1`.
- Right answer: a refusal before any play, with nothing created, as README.md says of a FILE that
  can't be created. A FILE in any other missing folder gets that.
- What it did: it made a plain file `saves`, showed the board, and ended at `1` with `can't save
  "saves/": it already exists`. The next run is refused with `it isn't a folder`.

### For the owner to decide
These are deliberate, and README.md or NOTES.md tells of each.
- **`best` can cost an unaided win, and its reply doesn't say so.** `nudge`, `1`, `2`, `3`, `1`, `4`,
  `afresh`, `1`, `2`, `3`, `1`, `best`, `4` is a win `with nudges`. Without `best`, it's unaided, and
  the new best. The help warns of this, but the ticket doesn't ask for it, and only beginning afresh
  again takes it back. Should it stay, and should the reply mention it?
- **An unaided best win can be copied after `afresh`.** `1`, `2`, `3`, `1`, `4`, `afresh`, `best` and
  the same five is `unaided`, although rule 12 as written rules that out. Copying can't improve the
  best win, so I'd keep it, and add the exception to rule 12. This is NOTES.md's open question.
- **An edited ledger is believed.** Changing a best win's `"nudges"` to `"unaided"` passes, and so
  does an entry that has lost its `best`. That matters if friends compare ledgers.

## 2027-01-07, at 1afd548
I looked where the review above didn't, and found no new bug. The code hasn't changed since, so its
four bugs are still open. One new thing is for the owner. Commas separate typed lines.

### What I tried
- The words of every hint in 10,000 palaces, with numbers up to 2^63, against a separate solver. All
  27,763 were true, as were their reminders on each of the 2.2 million boards that can be reached.
- Every line of up to four words from a list of 19, with counts, gifts, commas and commands, in two
  positions. None made an exchange that it didn't name. Also odd PALACEs, and the last `next`.
- Older builds: 4,100 palaces and their hints are as they were before ledgers, and 60 ledgers of
  random play that the first build with `--ledger` saved all open with everything in them.
- Whether any two of palaces 1 to 20,000 have the same book. Three pairs do, as below.
- A real terminal, with Ctrl-C, Ctrl-D in mid-line, arrow keys and a hang-up. 300 signals at random
  moments while saving: the ledger always opened, and a later save cleared the draft that was left.
- During play: the ledger or its folder moved, its link pointed elsewhere, and its mode changed. No
  win or exchange was lost, and no other ledger was overwritten. A save keeps the owner and mode.
- As FILE: dangling and looping links, devices, and six 255-byte names that differ in the last byte,
  all played at once. A ledger of 5,000 palaces opens in 4 s, and a save takes under 1 ms.

### For the owner to decide
- **Three invented palaces are the same puzzles as three tales.** Palace 108 is palace 3, 100 is 5,
  and 157 is 6: the same rooms, gifts, book and goal, under another title and story. A player who
  goes on by `next` gets each twice, and `Palaces won` counts both.
  - Help in one also carries to its twin unrecorded, against the spirit of rule 12. Type `palace 3`,
    `palace 108`, and follow eight nudges, which give 2 4 1 3 2 3 2 5. Then `palace 3` and the same
    eight give `This win: 8 exchanges, unaided.`
  - I don't count it as a bug: nothing promises that palaces differ, `afresh` allows the same
    copying, and rule 10 forbids changing any of the six. Should README.md or NOTES.md tell of it?
