# Reviews

## 2027-01-09, at 7621c6f
**No bug found.**

### What I tried
All of it was on the built program, and the models were written for this review.
- **Searches.** About 57,000 runs of `solve` on random trays, from nearly empty to full, with limits at and around the number of positions. Verdicts, solutions (up to 627 tilts) and counts (up to 4 million) agreed with a seed-by-seed search. 18,000 generated levels were won in their recipe's number of tilts, including the largest and smallest set numbers.
- **Books.** 10,000 random books through `rename`, `scores` and `enter`, comparing the bytes, the tables and the reported lines. They had ties, merged players, false wins, malformed lines, pasted spaces, and names such as SET and LEFT.
- **Files.** Books that were empty, cut short, full to the byte, one huge line, linked, piped or replaced during a game. 120 renames and saves at once through symbolic links, 150 renames with a kill at different moments, one stopped while it had its turn, and one whose write failed.
- **Screens.** 1,700 games of random keys, comparing the saved lines, and 2,200 random edits that ended with `c`. Held keys, Ctrl-C, Ctrl-Z, signals, a closed terminal, and windows from 1 by 1 to 300 by 100.

I didn't try a book that several user accounts share, or a network disk.

### For the owner to decide
None of these breaks a rule, but each could hurt somebody. The worst is first.
1. **A slip in NEW merges two children, unannounced and for good.** With BNE and BEA in the book, `rename --book club.txt Bne Bea` prints just "Renamed BNE to BEA in 1 line." Trying to put that right with `Bea Ben` gives Ben all of Bea's wins too. The ticket asks for merging. Should it say when NEW was in the book already?
2. **A game that's still running brings the old name back,** as README.md warns. Play as Bne, win level 1, rename Bne to Ben, and win level 2. The table has both BEN and BNE, the game shows "no win yet" on level 1, and "To carry on" says `--player BNE`, so pasting it keeps the mistake going.
3. **A book that's moved or deleted during a game is begun again, with no warning.** The next win makes a book with just that line, and the game exits with 0. The editor does warn when its file is removed. A book with two hard links also becomes two books at its next change, just as quietly.
4. **A full book stays full.** At a megabyte, every new best is refused, and so is `rename Bn Ben`. It's reported, but no command drops the lines that have been beaten, so the leader has to edit the book or start another.
5. **A set's table is slow if the book names very many levels,** as README.md says. A book with wins on 500 levels took 1 s. A megabyte of false wins, on 36,538 different levels, took 80 s with nothing printed meanwhile. It would take a prank to get there.
6. **While the editor can't save, `h` seems to do nothing.** In `make missing/mine.txt`, press 1, Right, 3 and h. "Not saved" takes the place of the verdict. In a game or a trial, both a hint and the warning show.
