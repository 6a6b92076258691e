# Notes

## Open questions
None.

## Rules that must always hold
1. Seeds never vanish, appear, change size or pass one another.
2. No seed gets through a wall, and no large seed gets through a slot.
3. Each tilt leaves the seeds exactly where sliding them one by one would.
4. Every generated level has a solution that has been played through.
5. A hint calls a position hopeless only after its search has finished, and any move that it suggests leads to a win.
6. Undo puts every seed back where it was.
7. A friend gets exactly the level that was made in the editor, even with a leading byte order mark and any of its spaces made non-breaking.
8. A file that's all ASCII, and has ever opened, still gives the same level.
9. While saving fails, the maker can see it, even when they're trying the level out.
10. "Not sure" only shows for the position that was searched.
11. Every score shown comes from tilts that really win that very level.
12. A saved best is never lost or worsened, even when many children save at once, or one's game is killed.
13. A rename changes nothing in the book but the name on that player's lines.
14. Straight after a rename, no table shows the old name.
15. Two players never become one without `--merge`, even while others save.
16. A game never exits with 0 if it finds that a best which it saved is gone.

## Other rules
- A cup doesn't trap a seed. It's a marked square, and a level is solved when every seed rests in a cup of its own size at the same time.
- A tray is at most 8 by 8.
- A tilt that moves nothing isn't counted. A solved tray ignores tilts, though undo and restart still work.
- A hint gives the first tilt of a shortest solution. In a hopeless position it says how many tilts to undo, and if its search gave up, it says that it isn't sure. It only undoes as far as it can show to be hopeless, so in a large handmade level it may add that this may not be enough.
- Of several shortest solutions, a search gives the first in the order left, right, up, down. It only looks at its limit after every 32 positions that it tilts, so the count that it gives up at is a little higher. Neither depends on the machine.
- Levels get harder up to 15, and later ones are as hard as that. A set and a number give the same level for everyone, in every version, and any level may be skipped.
- A generated level has at most 200,000 positions, so its hints are never unsure. The solution that it was built with wouldn't work if its slots were gaps or walls, but the level needn't be impossible without them.
- Progress is only saved in a scorebook. Leaving the numbered levels prints the command that carries on from there, with any book and player, quoted for a POSIX shell.
- A handmade level may have spare cups. It may also be hopeless or unfinished: it's still saved, and whoever plays it is told at the start that it's hopeless, or that the search isn't sure.
- A level's file may have at most a megabyte.
- The first line with a strange character is reported before any other mistake in a drawing.
- The editor leaves a file as it's written, with any mark or non-breaking spaces, until its level changes. Then it saves plain ASCII.
- The editor saves within a quarter of a second of each change, and again when it's left or Ctrl-Z suspends it. It makes no file until something changes, and won't open one that isn't a level, or a pipe.
- The editor won't overwrite a change that somebody else made to its file. If it can't save, or somebody has replaced or removed the level that it saved, it says so, and prints the level when it's left, which is the only copy that it makes. A save that reported a failure but took effect counts as its own change, and the next save replaces it.
- The editor's seed counts, and the reason after "Not saved", always show whole. A path that doesn't fit in the heading's row, or the warning's two, loses its beginning, marked by "…". Printed messages have the whole path, without quotes if it's over 1,000 bytes.
- While saving fails, the editor shows its usual message above "Not saved", but without "Send the file to a friend!" or "Your level is saved as you go."
- In a hopeless level, the editor's check suggests c only if some tilt moves a seed. Otherwise it says "It's hopeless: no seed can slide."
- Shrinking a tray drops what was in its last row or column, which undo brings back.
- A win is `hinted` if h was pressed at any time since the level was opened, even if it showed nothing new. Pressing it after a win doesn't change that win. A hint is forgotten when its level is opened again, since the owner wants children to come back and do better. A win that's entered is always `alone`.
- Tilts that move nothing or follow the win are ignored in the book and in `enter`, as in play. A level that starts solved can't be won. Equalling one's best isn't a new best.
- A book's heading is its first line that isn't blank, and a file with only a mark or blank lines is an empty book. Lines are numbered as in an editor, counting the blank ones.
- In a book, spaces around a line, between its tilts or around a line of its drawing are ignored. Only the name may be in either case. A line with no tilts, or with a strange character, is malformed, and doesn't spoil the others.
- Saving a win only adds to the end of the book, and only if the win beats what the book has at that moment. A line that would take it over a megabyte isn't added.
- A challenge never counts as a numbered level, even if their drawings are the same.
- A game won't start with a book that can't be read, or is a pipe. It reads the book again for each level, at each win and on leaving. A missing book holds no wins, and nor does anything in its place that isn't a scorebook, or is over a megabyte.
- Once a game has seen its book, even an empty one, it never begins another. Its wins are "Not saved" until a book is there again. A waiting win counts as saved if that book has as good a one already. `enter` begins a missing book, unless it's moved after that very command has read it.
- If the disk fails or refuses a reading, a game goes by the last one. If that happens on leaving, it prints any bests that it saved, says that they may be gone, and exits with 2.
- A best that a game saved is gone while the book doesn't give that player as good a one on that level, even after a rename. A worse win is saved as usual, but doesn't make up for it. Only the best line for each level is printed, and it's never put back unasked.
- While a win is gone, the game reads the book twice a second, so the warning ends soon after the win is back. "Not saved" takes that warning's place. On leaving, the unsaved lines are printed first and then the gone ones, each with their own message.
- The best on the screen includes wins that aren't saved yet. Those are retried twice a second, and again on leaving. A game doesn't wait long for its turn at the book, but `enter` does.
- A game that's stopped by a signal, such as SIGTERM, prints its unsaved and gone lines too, but ends by that signal and not with 2.
- `enter` needs at least one tilt, and refuses a file that isn't a scorebook even if the tilts don't win. `--set` can't go with `--challenge`.
- A set's table ranks by stars alone, so the number of levels doesn't break a tie.
- `rename` gives every one of a player's lines the new name, in capitals, even if its tilts don't win. Such a line is enough to put either name in the book, but a malformed line is nobody's. If the old name isn't there, that's the answer, whether or not the new one is. A count of 1,000 lines or more has commas, like the program's other counts.
- A renamed line keeps its spaces and its line end, and isn't dropped if it repeats another. A rename that would take the book over a megabyte is refused whole, as "the book is too full".
- `rename` waits for its turn at the book, as `enter` does, and refuses a pipe. A book that can't be written is only an error if the old name is in it.
- An error from `rename` or `enter` ends with "The change may have been made, so check with scores." if its write failed and the book then isn't as it was, or can't be read. So does one for output that's lost after a change.
- The old name isn't remembered. So a game that's still running under it goes on saving under it, and those lines need another rename, with `--merge`.
