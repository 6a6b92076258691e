# Reviews

## 2027-01-09, at 7621c6f
**No bug found.**

### What I tried
All of it was on the built program, and the models were written for this review.
- **Searches.** About 57,000 runs of `solve` on random trays, from nearly empty to full, with limits at and around the number of positions. Verdicts, solutions (up to 627 tilts) and counts (up to 4 million) agreed with a seed-by-seed search. 18,000 generated levels were won in their recipe's number of tilts, including the largest and smallest set numbers.
- **Books.** 10,000 random books through `rename`, `scores` and `enter`, comparing the bytes, the tables and the reported lines. They had ties, merged players, false wins, malformed lines, pasted spaces, and names such as SET and LEFT.
- **Files.** Books that were empty, cut short, full to the byte, one huge line, linked, piped or replaced during a game. 120 renames and saves at once through symbolic links, 150 renames with a kill at different moments, one stopped while it had its turn, and one whose write failed.
- **Screens.** 1,700 games of random keys, comparing the saved lines, and 2,200 random edits that ended with `c`. Held keys, Ctrl-C, Ctrl-Z, signals, a closed terminal, and windows from 1 by 1 to 300 by 100.

I didn't try a book that several user accounts share, or a network disk.

### For the owner to decide
None of these breaks a rule, but each could hurt somebody. The worst is first.
1. **A slip in NEW merges two children, unannounced and for good.** With BNE and BEA in the book, `rename --book club.txt Bne Bea` prints just "Renamed BNE to BEA in 1 line." Trying to put that right with `Bea Ben` gives Ben all of Bea's wins too. The ticket asks for merging. Should it say when NEW was in the book already?
2. **A game that's still running brings the old name back,** as README.md warns. Play as Bne, win level 1, rename Bne to Ben, and win level 2. The table has both BEN and BNE, the game shows "no win yet" on level 1, and "To carry on" says `--player BNE`, so pasting it keeps the mistake going.
3. **A book that's moved or deleted during a game is begun again, with no warning.** The next win makes a book with just that line, and the game exits with 0. The editor does warn when its file is removed. A book with two hard links also becomes two books at its next change, just as quietly.
4. **A full book stays full.** At a megabyte, every new best is refused, and so is `rename Bn Ben`. It's reported, but no command drops the lines that have been beaten, so the leader has to edit the book or start another.
5. **A set's table is slow if the book names very many levels,** as README.md says. A book with wins on 500 levels took 1 s. A megabyte of false wins, on 36,538 different levels, took 80 s with nothing printed meanwhile. It would take a prank to get there.
6. **While the editor can't save, `h` seems to do nothing.** In `make missing/mine.txt`, press 1, Right, 3 and h. "Not saved" takes the place of the verdict. In a game or a trial, both a hint and the warning show.

## 2027-01-09, at 5faa3b8
**No bug found.** This review looked where the one above didn't.

### What I tried
All of it was on the built program, and the models were written for this review.
- **What the screen shows.** I read the screen back after each key, in 165 games and 165 edits with trials, at 80 by 24 and 120 by 40. On 44,000 screens, the tray, cursor, counts, hints, verdicts, stars and bests agreed with a seed-by-seed model. So did the saved levels, the set's totals, and the number of tilts that `c`'s cups take.
- **Searches past the usual limit.** On 16 trays of 4.6 to 22 million positions, the counts and solutions agreed with a plain search. Those, and 160 hard generated levels, came out the same on 1, 2, 3 and 4 cores. Of 725 generated levels no two were the same, and the 450 from level 12 up had at most 200,000 positions. `--limit 1000000000` gave up properly, after 62 s and 13 GB.
- **A failing disk.** 2,100 runs of `rename` and `enter`, with each file call made to fail in turn, in six ways. The book was always the old one or the new one, and success was only printed for the new one. Also books and folders that can't be read or written, and a missing folder or a read-only book that's put right during a game.
- **Command lines and terminals.** Players called HELP, NONE and 007, the extreme set and level numbers, and "To carry on" pasted into bash and dash with 23 odd names for the book. Paths with control or wide characters in the editor, function keys, pasted text, a terminal's replies, five terminal settings, and Ctrl-Z with a best unsaved.
- **Long sessions.** 45 unsaved wins with a full book, 20,000 edits, and a book of 520,000 malformed lines. None was slow.

I didn't try several user accounts or a network disk either, or a processor without AVX-512.

### For the owner to decide
None of these breaks a rule. The worst is first.
1. **Editing the book by hand during club can wipe a win, with no warning.** Open the book in a text editor, let Ann win level 1, and then save the older text over it. Her game still shows "3 stars, 2 tilts" and exits with 0, but her line is gone. The level editor does warn when its file is replaced. Should a game put back a best that has vanished, or README.md warn of this?
2. **A rename can fail with 2 and still have happened.** If the disk fails at the last sync, `rename --book club.txt Bne Ben` says "the system reported an error", though the book now has BEN. Trying again says "BNE isn't in the book." Nothing is lost, but the leader is never told that it worked.
3. **One win can take a quarter of the book.** On level 1, `enter` with `left`, then `down right down left` 25,000 times, then `up` adds a line of 275 KB. A few such pranks would fill the book, which then stays full, as point 4 above says.
4. **Changing a challenge hides its scores.** Win `mine.txt`, and then add a spare cup in `make mine.txt`. `scores --challenge mine.txt` says "No wins yet." That follows from knowing a challenge by its drawing, but the editor saves as it goes and can't undo once it's left, so a stray key can do it. The lines are still in the book.
