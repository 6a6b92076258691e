# Tilting Seed Tray

Tilting Seed Tray is a terminal puzzle for children in a coding club. They solve numbered levels, make levels for their friends and compare their best wins in a shared scorebook.

Tilting the tray slides every seed at once, and you win when each rests in a cup of its size. Slots let small seeds through, but a large seed gets stuck at one and holds back everything behind it.

    ┏━━━━━━━━━━━━━━━━━┓      ●  goes in (   )
    ┃(   )┆ ▐█▌    ●  ┃     ▐█▌ goes in [   ]
    ┣━━━━━╸     ·     ┃     ╌╌╌ slot: only ● fits
    ┃[   ]            ┃     ━━━ wall
    ┗━━━━━━━━━━━━━━━━━┛

## Playing
In this project's folder, build the program, put it on your path and start it at level 1:

    stet release -o out/seedtray
    export PATH="$PWD/out:$PATH"
    seedtray

It fits a terminal of 80 by 24, and lists its keys on the screen. The arrows tilt, `h` gives a hint, `u` undoes and `q` quits. Where a position is hopeless, the hint says how many tilts to undo. In a large handmade level, it may add that this may not be enough, or say that it isn't sure.

There are other ways to start, and `seedtray --help` lists every command.

    seedtray play --level 8 --set 42              # each set has different levels
    seedtray play --book club.txt --player Ann    # keep Ann's bests in a scorebook
    seedtray make mine.txt                        # make a level in the editor
    seedtray challenge mine.txt                   # play a friend's level

## An example
Run these in order in an empty folder. They write level 1 to a file and solve it, put two children's wins in a new scorebook, correct a mistyped name and rank the players.

    $ seedtray generate --level 1 > one.txt
    $ cat one.txt
    +---+---+---+---+
    |( ):[ ]        |
    +   +   +   +   +
    |   :     o     |
    +   +   +   +   +
    |   : O         |
    +---+---+---+---+
    $ seedtray solve one.txt
    Solved in 2 tilts: left up
    $ seedtray enter --book club.txt --player Ann --level 1 left up
    Won in 2 tilts: 3 stars. New best.
    $ seedtray enter --book club.txt --player Bne --level 1 left down up
    Won in 3 tilts: 2 stars. New best.
    $ seedtray rename --book club.txt Bne Ben
    Renamed BNE to BEN in 1 line.
    $ seedtray scores --book club.txt
    1. ANN: 3 stars, 1 level
    2. BEN: 2 stars, 1 level
    $ cat club.txt
    Seed tray scorebook
    ANN,set 1 level 1,alone,left up
    BEN,set 1 level 1,alone,left down up

## Levels as files
A level's file is a drawing of at most a megabyte, which can be pasted into a message or changed by hand. In it, `o` and `O` are seeds, `( )` and `[ ]` are their cups, `|` and `---` are walls, and `:` and `...` are slots.

Editors and chat apps can change a file unseen, so one UTF-8 byte order mark at the very start is ignored, and a non-breaking space (U+00A0) is read as a space. Nothing else is guessed at. A file with any other character outside ASCII, such as `…` for a slot, or with invalid UTF-8, is refused with "line N: this line has a strange character".

`solve` prints a shortest solution. It gives up after 4 million positions, as a hint does, and `--limit N` changes that. A generated level has at most 200,000.

## A club's scorebook
With `--book` and `--player`, `play` and `challenge` show your best on each level, and save each new one. `play` then starts at the first level that you haven't won. A name is 1 to 16 ASCII letters or digits, in any case.

A win earns 1 star if you've pressed `h` since opening the level. Otherwise it earns 3 if it equals the "Best possible" on the screen, and 2 if not. Your best has the most stars, and then the fewest tilts. A level that starts solved can't be won.

`enter` adds a solution to the book without a game. `scores` ranks set 1, or another with `--set N`, or one level with `--level N`. For a friend's level, both take `--challenge FILE`. `rename` changes the name on all of a player's lines, in every set and challenge, and nothing else.

The book is a text file with a line for each new best, and a missing one is begun at the first win. A line names a numbered level as in the example, or has a challenge's drawing with `/` between its rows, and then says whether the win was `alone` or `hinted`. It holds tilts and not stars, so a boast that's typed in is played through like any other line. `scores` names the lines that count for nothing on standard error.

### What a club's leader should know
- **Joining two players can't be undone.** If the new name is in the book already, `rename` changes nothing and reports an error. Add `--merge` only if they really are one child.
- **Have a child quit before you rename them.** A game that's still running goes on saving under the old name, and counts its renamed wins as gone. Its new lines need another rename, with `--merge`.
- **Edit the book after club.** Saving older text over it wipes the wins that came meanwhile, and only a running game can notice. A game checks the bests that it has saved whenever it opens a level, at each win and on leaving. If the book no longer has as good a one, it warns "Gone from the book: 1 win." It never puts a win back by itself, so paste in the line that it prints on leaving, or win the level again.
- **Don't move the book during club.** A game that has seen its book never begins another. Its new wins are "Not saved" and its earlier ones are gone, until the book comes back. It prints the lines of both kinds on leaving.
- **Link to the book with a symbolic link.** Each change replaces the file, so hard links aren't kept.
- **A full book has to be trimmed by hand.** At a megabyte, new bests and longer names are refused with "the book is too full". No command drops the lines that have been beaten, so delete some in a text editor, or start another book.
- **A changed challenge is another level, with no scores.** A challenge is known by its tray, seeds and cups, and the editor saves as it goes, so one stray key is enough. The old lines stay in the book, and count again if the level is put back as it was.
- **An error doesn't always mean that nothing changed.** If `enter` or `rename` fails when the book may have changed all the same, its error says to check with `scores`.

## Exit codes
| Code | Meaning |
|-|-|
| 0 | The command did its job. |
| 1 | For `solve`, the level is hopeless. For `enter`, the tilts don't win. For `rename`, the old name isn't in the book. |
| 2 | There was an error. That includes leaving a game whose bests couldn't be saved, or are gone from the book. |
| 3 | `solve` gave up. |
| 130 | A game or the editor was left with Ctrl-C, and nothing was lost. |

## What's proved, and what's only tested
A proved rule holds for every input, whenever the program gives an answer. That it always gives one, without hanging or crashing, is only proved for reading a level's text. What each key does, and all that the screens and commands print, is only tested, including that their words match what was proved.

**Tilts and play.** It's proved that each tilt, in a game or a search, matches a plain seed-by-seed version. In that version no seed vanishes, appears, changes size, passes another or stops while it could still slide. None gets through a wall, and no large one gets through a slot. A game only ignores a tilt if nothing would move or the tray is solved. Undo puts back all that a tilt changed, and restart goes back to the level's start.

**Searches and hints.** It's proved that no tilts can win from a position that a search finds hopeless, and that no win is shorter than a search's solution, a hint's count or "Best possible". Undoing fewer tilts than a hint says leaves the game hopeless, and after that many it can be won, unless the hint warns otherwise. A hint is true of the position as it is now, and so is the editor's "hopeless" or "Not sure". A hint in a generated level is never unsure. That a solution wins is checked on every call, by playing it through. It's only tested that this check never fails, that the counts of positions are right, and which of several shortest solutions is given.

**Making levels.** It's proved that any level from the editor is turned into text that reads back as exactly that level, even with a leading byte order mark and non-breaking spaces. No command takes in a file of over a megabyte. It's only tested that other strange characters are refused, that the editor's text reaches its file or is printed, and that the cups which it chooses can be filled. So is that the generator always finds a level of the right length and size, whose solution needs its slots.

**Scores.** It's proved that a score is given to just those tilts that win that very level. Only `hinted` wins get 1 star, and no win is shorter than one that gets 3. A player's best comes from one of their own entries, and none of their others beats it. An *entry* is a line that the program reads as a player, a level and some tilts. Reading each line rightly is only tested. So are the rest of the rules for stars, that a game notices each win and each `h`, the tables, and the level that `play` starts at.

**Changing the book.** It's proved that the text which a save makes keeps every line, so that nobody's best gets worse as long as it's still a scorebook. A save refuses a text that isn't one. In the text that a rename makes, each of that player's entries has the new name, and every other byte is the same. Nobody's best is lost by it, and without `--merge`, different players stay different. It's only tested that a new best is added and reads back, that a book stays within a megabyte, and that an error says when the book may have changed. So is that the text reaches the file whole or not at all, and undoes nobody else's change, when many save at once, a game is killed or the disk fails.

**Lost wins.** It's proved that a saved best counts as gone exactly when none of that player's entries wins the level as well. If a game has nothing to report on leaving, no best is waiting, and its last reading of the book had every best that it remembers saving. It's only tested that a game remembers each best, reads the book again when it should, warns, prints the right lines and never begins a book that it has seen.

`stet prove --thorough` checks the proofs, and `stet test --thorough --scripts` runs the tests. These compare the program with slow, separate models, run it on a simulated machine whose disk fails, and race and kill the built program.

## How it works
A position is two 64-bit words, with a byte for each row. src/tilt.stet packs all the rows toward one end with shifts and masks, and transposes the words to tilt up or down. It does that for a tray in each vector lane, at about 3 ns a tilt on a server with AVX-512.

Tilting left and then right ends just as tilting right does. So the two positions that opposite tilts reach are stored as one *swing* (src/swing.stet), and each is only tilted across. The breadth-first search (src/explorer.stet) shares its swings among four hash sets, so that four cores can add to them, and still gives the same answer on any number of cores. On that server it finds 4 million positions in 50 ms and 80 MB, and 200 million in 4 s and 2.7 GB.

The generator tries random trays, several at once for the hard levels. It explores each on one core (src/census.stet), and puts the cups under a well sorted position that it reached. The hardest levels take about 8 ms.

A save or a rename takes its turn at the scorebook, reads it again, and replaces it in one step (src/book_file.stet). Reading a full book takes about 20 ms, but a set's table also generates each different level that it has lines for, at up to 8 ms each.

AGENTS.md says where the code and the tests are, and NOTES.md has the finer rules.
