# Notes

## Open questions
None.

## Rules that must always hold
1. Seeds never vanish, appear, change size or pass one another.
2. No seed gets through a wall, and no large seed gets through a slot.
3. Each tilt leaves the seeds exactly where sliding them one by one would.
4. Every generated level has a solution that has been played through.
5. A hint calls a position hopeless only after its search has finished, and any move that it suggests leads to a win.
6. Undo puts every seed back where it was.
7. A friend gets exactly the level that was made in the editor, even with a leading byte order mark and any of its spaces made non-breaking.
8. A file that's all ASCII, and has ever opened, still gives the same level.
9. While saving fails, the maker can see it, even when they're trying the level out.
10. "Not sure" only shows for the position that was searched.
11. Every score shown comes from tilts that really win that very level.
12. A saved best is never lost or worsened, even when many children save at once, or one's game is killed.
13. A rename changes nothing in the book but the name on that player's lines.
14. Straight after a rename, no table shows the old name.
15. Two players never become one without `--merge`, even while others save.
16. A game never exits with 0 if it finds that a best which it saved is gone.

## Other rules
These are the ones that neither SPEC.md nor README.md gives.

### Levels and hints
- A tray is at most 8 by 8. A cup doesn't trap a seed, so all the seeds have to be in their cups at the same time. Undo and restart still work on a solved tray.
- Levels get harder up to 15, and later ones are as hard as that. A set and a number give the same level for everyone, in every version, and any level may be skipped. A generated level's own solution wouldn't work if its slots were gaps or walls, but the level needn't be impossible without them.
- A handmade level may have spare cups, or be hopeless or unfinished. It's still saved, and whoever plays it is told at the start that it's hopeless, or that the search isn't sure.
- The first line with a strange character is reported before any other mistake in a drawing.
- A hint gives the first tilt of a shortest solution. Of several, a search gives the first in the order left, right, up, down. It only looks at its limit after every 32 positions that it tilts, so the count that it gives up at is a little higher. Neither depends on the machine.
- Progress is only saved in a scorebook. Leaving the numbered levels prints the command that carries on from there, with any book and player, quoted for a POSIX shell.

### The editor
- It saves within a quarter of a second of each change, and again when it's left or Ctrl-Z suspends it. Until the level changes, it makes no file and leaves one as it's written. Then it saves plain ASCII. It won't open a pipe, or a file that isn't a level.
- It won't overwrite a change that somebody else made to its file. If it can't save, or somebody has replaced or removed the level that it saved, it says so, and prints the level when it's left, which is the only copy that it makes. A save that reported a failure but took effect counts as its own change.
- While saving fails, it shows its usual message above "Not saved", but without "Send the file to a friend!" or "Your level is saved as you go."
- Its seed counts, and the reason after "Not saved", always show whole. A path that doesn't fit in the heading's row, or the warning's two, loses its beginning, marked by "…". Printed messages have the whole path, without quotes if it's over 1,000 bytes.
- In a hopeless level, its check suggests c only if some tilt moves a seed. Otherwise it says "It's hopeless: no seed can slide."
- Shrinking a tray drops what was in its last row or column, which undo brings back.

### Scores
- Pressing h counts even if it shows nothing new, but doesn't change a win that came before it. It's forgotten when the level is opened again, since the owner wants children to come back and do better. A win that's entered is always `alone`.
- Tilts that move nothing or follow the win are ignored, in play, in the book and in `enter`. Equalling one's best isn't a new best.
- A challenge never counts as a numbered level, even if their drawings are the same, and `--set` can't go with `--challenge`.
- A set's table ranks by stars alone, so the number of levels doesn't break a tie.

### The book
- Its heading is its first line that isn't blank, and a file with only a mark or blank lines is an empty book. Lines are numbered as in an editor, counting the blank ones.
- Spaces around a line, between its tilts or around a line of its drawing are ignored. Only the name may be in either case. A line with no tilts, or with a strange character, is malformed. It's nobody's, and doesn't spoil the others.
- A win is added at the end, and only if it beats what the book has at that moment. A line or a rename that would take the book over a megabyte is refused whole.
- Only `scores` takes a pipe for a book. A game won't start with a book that can't be read, and `enter` refuses one even if the tilts don't win.
- `enter` needs at least one tilt. It begins a missing book, unless the book is moved after that very command has read it.
- `enter` and `rename` wait for their turn at the book, but a game doesn't wait long. For those two commands, a book that can't be written is only an error if there was something to change. The book "may have" changed if a write failed and it then isn't as it was or can't be read, or if the output is lost after a change.
- `rename` writes the new name in capitals. A line whose tilts don't win is renamed too, and is enough to put either name in the book. If the old name isn't there, that's the answer, whether or not the new one is. A count of 1,000 lines or more has commas.

### A game that has a book
- The best on the screen includes wins that aren't saved yet. Those are retried twice a second and on leaving, and count as saved if the book has as good a one by then. Even an empty book counts as one that the game has seen.
- Anything in the book's place that isn't a scorebook, or is over a megabyte, holds no wins. If the disk fails or refuses a reading, the game goes by the last one. If that happens on leaving, it prints any bests that it saved, says that they may be gone, and exits with 2.
- While a win is gone, the game reads the book twice a second, so the warning ends soon after the win is back. A worse win is saved as usual, but doesn't make up for it. "Not saved" takes the warning's place.
- On leaving, the unsaved lines are printed first and then the best gone one for each level, each with their own message. A game that's stopped by a signal, such as SIGTERM, prints them too, but ends by that signal and not with 2.
