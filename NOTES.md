# Notes

## Open questions
- SPEC.md doesn't say whether a cup traps a seed. Here it doesn't, since seeds never vanish and slide until blocked. A cup is a marked square, and a level is solved when every seed rests in a cup of its own size at the same time.
- SPEC.md gives no size for a tray. Here it's at most 8 by 8, which is what fits a terminal of 80 by 24 with its dividers, and makes a row one byte.

## Rules that must always hold
1. Seeds never vanish, appear, change size or pass one another.
2. No seed gets through a wall, and no large seed gets through a slot.
3. Each tilt leaves the seeds exactly where sliding them one by one would.
4. Every generated level has a solution that has been played through.
5. A hint calls a position hopeless only after its search has finished, and any move that it suggests leads to a win.
6. Undo puts every seed back where it was.
7. A friend gets exactly the level that was made in the editor.
