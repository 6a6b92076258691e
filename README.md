# Tilting Seed Tray

A terminal puzzle. Tilting the tray slides every seed at once, and you win when each rests in a cup of its size. Slots let small seeds through, but a large seed gets stuck at one and holds back everything behind it.

    ┏━━━━━━━━━━━━━━━━━┓      ●  goes in (   )
    ┃(   )┆ ▐█▌    ●  ┃     ▐█▌ goes in [   ]
    ┣━━━━━╸     ·     ┃     ╌╌╌ slot: only ● fits
    ┃[   ]            ┃     ━━━ wall
    ┗━━━━━━━━━━━━━━━━━┛

## Running it
Build it with `stet release -o out/seedtray`. It fits a terminal of 80 by 24, and lists its keys on the screen: arrows tilt, `h` gives a hint, `u` undoes and `q` quits.

    out/seedtray                                   # play from level 1
    out/seedtray play --level 8 --set 42           # each set has different levels
    out/seedtray make mine.txt                     # make a level in the editor
    out/seedtray challenge mine.txt                # play a friend's level
    out/seedtray generate --level 3 > three.txt    # write a level to a file
    out/seedtray solve three.txt                   # print a shortest solution

`solve` exits with 0 for a solution, 1 if the level is hopeless, 2 for an error and 3 if it gave up. It gives up after 4 million positions, as a hint does, and `--limit N` changes that.

A level's file is a drawing, which can be pasted into a message or changed by hand. `o` and `O` are seeds, `( )` and `[ ]` are their cups, `|` and `---` are walls, and `:` and `...` are slots.

    +---+---+---+
    |( ): O   o |
    +---+   +   +
    |[ ]        |
    +---+---+---+

Editors and chat apps can change it unseen, so one UTF-8 byte order mark at the very start is ignored, and a non-breaking space (U+00A0) is read as a space. Nothing else is guessed at. A file with any other character outside ASCII, such as `…` for a slot, or with invalid UTF-8, is refused with "line N: this line has a strange character".

## A club's scorebook
With `--book` and `--player`, `play` and `challenge` show your best on each level, and save each new one. `play` then starts at the first level that you haven't won. A name is 1 to 16 ASCII letters or digits, in any case.

    out/seedtray play --book club.txt --player Ann
    out/seedtray enter --book club.txt --player Ben --level 1 left up    # a friend's solution
    out/seedtray scores --book club.txt                                  # rank set 1, or --set N
    out/seedtray scores --book club.txt --challenge mine.txt             # rank one level, or --level N
    out/seedtray rename --book club.txt Bne Ben                          # put a mistyped name right

A win earns 1 star if you've pressed `h` since opening the level. Otherwise it earns 3 if it equals "Best possible", and 2 if not. Your best has the most stars, and then the fewest tilts. `enter` exits with 1 if the tilts don't win, `rename` with 1 if the old name isn't in the book, and all five commands with 2 for an error, which includes leaving a game whose bests couldn't be saved, or are gone from the book. Their lines are then printed. If `enter` or `rename` fails when the book may have changed all the same, its error says to check with `scores`.

The book is a text file of at most a megabyte, with a line for each new best. It holds tilts and not stars, so a boast that's typed in is played through like any other line. `scores` names the lines that count for nothing on standard error.

    Seed tray scorebook
    ANN,set 1 level 2,alone,left down right
    BEN,+---+---+/|( )  o |/+---+---+,hinted,left

`rename` changes the name on all of a player's lines, in every set and challenge, and nothing else. If the new name is in the book already, it changes nothing and exits with 2. Add `--merge` to make the two one player, which can't be undone. Have the child quit first, since a game that's still running goes on saving under the old name, and counts its renamed wins as gone.

A game checks the bests that it has saved whenever it opens a level, at each win and on leaving. If the book no longer has as good a one, it warns "Gone from the book: 1 win." It never puts a win back by itself, so paste in the line that it prints on leaving, or win the level again. Only a running game can notice, so the book is best edited after club.

A missing book is begun at the first win, but a game that has seen its book never begins another. If the book is moved, new wins are "Not saved" and earlier ones are gone, until it comes back. Hard links to a book aren't kept, since each change replaces the file, so use a symbolic link.

## How it works
A position is two 64-bit words, with a byte for each row. src/tilt.stet packs all the rows toward one end with shifts and masks, and transposes the words to tilt up or down. It does that for a tray in each vector lane, at about 3 ns a tilt on a server with AVX-512.

Tilting left and then right ends just as tilting right does. So the two positions that opposite tilts reach are stored as one *swing* (src/swing.stet), and each is only tilted across. The breadth-first search (src/explorer.stet) shares its swings among four hash sets, so that four cores can add to them, and still gives the same answer on any number of cores. On that server it finds 4 million positions in 50 ms and 80 MB, and 200 million in 4 s and 2.7 GB.

The generator tries random trays, several at once for the hard levels. It explores each on one core (src/census.stet), and puts the cups under a well sorted position that it reached. The hardest levels take about 8 ms.

A save or a rename takes its turn at the scorebook, reads it again, and replaces it in one step (src/book_file.stet). Reading a full book takes about 20 ms, but a set's table also generates each different level that it has lines for, at up to 8 ms each.

`bench/load.py PROGRAM...` times a club's levels for a term, and checks that the programs agree.

## What's proved, and what isn't
A proved rule holds whenever the program gives an answer. That it always finishes, and never crashes, is only proved for reading a level's text.

Proved of the puzzle, for every tray and position:
- **Tilts.** Each tilt leaves every row or column just as the plain seed-by-seed version in src/line.stet does. In that version, no seed vanishes, appears, changes size or passes another. None gets through a wall, no large one gets through a slot, and none stops while it could still slide.
- **Tilting many trays at once.** A search tilts each tray just as a player would, and never takes a new position for one that it has stored, or a stored one for new.
- **Hopeless.** If `solve`, a hint or the editor finds a position hopeless, no sequence of tilts wins from it. That's proved of the fast search that really runs.
- **Shortest.** No win takes fewer tilts than a search's solution, a hint's count or "Best possible". Nor does any take fewer than a win that's told "Nobody can beat that!"
- **Undoing a dead end.** Undoing fewer tilts than a hint says leaves the game hopeless. After that many it can be won, unless the hint warns that this may not be enough. It only warns if its search gave up there, and never in a generated level.
- **Never unsure.** A hint in a generated level is never unsure, wherever the player has got to. If any other search gives up, the count that it reports is over its limit.
- **Playing.** A tilt is only ignored if nothing would move or the tray is solved. Undo puts back all that a tilt changed, and restart goes back to the level's start. A hint or an editor's verdict is never left over from a position that it isn't true of. "Not sure" only shows where a search of that very position gives up, after the count that it reports. An animation ends where its tilt does, by its seventh frame.
- **Saving.** Any level that the editor can make is turned into text that reads back as exactly that level, even with a leading byte order mark and any of its spaces made non-breaking. Placing a divider changes it from both sides, and changes no other.
- **Reading.** No command takes in a file of over a megabyte. Allowing for marks and non-breaking spaces changes nothing in a level that's all ASCII.

Proved of the scorebook. An *entry* is a line that the program reads as a player, a level and some tilts. That it reads each line rightly, and only calls the right ones malformed, is only tested.
- **Scores.** A score is only given to tilts that win the level, which is the challenge's own drawing, or what the generator gave for that set and number. Tilts that win are never turned down, and a level that starts solved is never won. Just the `hinted` wins get 1 star, and no win takes fewer tilts than one that gets 3. Once a game is `hinted`, it stays so until the level is opened again, as by `n` and then `p`.
- **Bests.** A player's best in a book comes from one of their own entries for that level, and none of their other entries beats it.
- **Adding a win.** The text that a save makes keeps every line, at the same number. As long as it's still a scorebook, which is only tested, no entry is lost and nobody's best gets worse. A save refuses a text that isn't a scorebook. A game has a reason for "Not saved" exactly when it has a best waiting.
- **Wins that are gone.** A saved best counts as gone from a book exactly when none of that player's entries there wins the level as well. If a game has nothing to report on leaving, no best is waiting, and its last reading of the book had every best that it remembers saving.
- **Renaming.** In the text that a rename makes, each of that player's entries has the new name, and every other byte is the same. It's still a scorebook, with the same entries on the same lines, and none is left under the old name. Nobody's best is lost or worse, even when two players become one. Without `--merge`, any two entries that were different players' still are.

Checked on every call: each solution that a search finds is played through before it's used. That check is how it's proved that a generated level's solution and a hint's moves win. That it never fails is only tested.

Only tested:
- That the counts of positions are right, and so just when a search of a handmade level gives up, and that a generated level has at most 200,000.
- That other characters outside ASCII are refused, and at which line.
- Which of several shortest solutions is given.
- That searches end, and that the generator always comes up with a level, which follows its recipe and has a solution that needs its slots.
- That the cups which the editor chooses can be filled, and that it only suggests choosing them when it can.
- That the editor's text reaches its file, when the disk fails or two editors share it, that the editor notices when it's no longer there, and that what `generate` prints reads back.
- That the text of a save or a rename reaches the book whole or not at all, and stays there, when many save at once, a game is killed or the disk fails. That a book never grows past a megabyte.
- That a new best is always added and reads back, and that a game keeps one that it can't save until it's saved or printed.
- That a game remembers each best that it saves, reads the book again when it should, and then warns, prints the right lines and exits with 2. That it never puts a win back, or begins a book that it has seen.
- That an error from `rename` or `enter` says so whenever the book may have changed.
- That `rename` goes by the book as it is at its turn, so that a name which is saved meanwhile stops a join too.
- That `rename` refuses a file that isn't a scorebook, the count that it prints, and that the tables then leave out the old name.
- That ignored tilts are left out of a score, that every `alone` win which equals "Best possible" gets 3 stars, and that a game notices each win and each `h`.
- That a game or a table shows the right player's best for the right level. A set's totals, the ranks, the lines that `scores` reports, the level that `play` starts at, and that "To carry on" works in a shell.
- What each key does, in a game or the editor. The screens and the commands' output, and that their words match what was proved. That includes showing "Not saved" on every screen of the editor without hiding its message, and shortening a long path.

The proofs of the searches go by way of src/listings.stet, which says what a search lists if it goes one step at a time. The Explorer and the Census are proved to list the same, and src/lemmas/search.stet shows that this misses no position. The other lemmas are in src/lemmas too.

The tests compare tilts, searches, stars and tables with a separate slow model, and the searches' order, moves and counts with a plain search (src/plain.tests). Games whose book is edited, renamed or moved are compared with a model in src/main.tests. test/levels.py replays the built program's solutions with another model, and test/answers.py checks its levels and verdicts against those that the plain search gave. test/scorebook.py races and kills real saves, races renames with them and each other, fills a book, and wipes and moves it during a game.
