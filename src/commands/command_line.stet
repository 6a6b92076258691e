// The commands and their options. The comments on them are what --help prints.
import cli
import ../generate { LevelNumber }
import ../grid { Direction }
import ../score { Player }
import ../search

// Tilt a tray to sort its seeds into their cups.
pub data Options { command: Command? }

pub type Command =
  | play(Numbered)                        // play the numbered levels (the default)
  | challenge(file: cli.File, Challenge)  // play a friend's level
  | make(file: cli.File)                  // make a level in the editor, or change one
  | generate(Pick)                        // print a numbered level
  | solve(file: cli.File, Solve)          // print a shortest solution to a level
  | enter(tilts: Tilts, Enter)            // put a friend's solution in the scorebook
  | scores(Scores)                        // rank the players of a set, or of one level
  | rename(Rename)                        // put a mistyped name right in the scorebook

pub data Numbered {
  // the level's number: 1, or with a book the first that you haven't won
  level: LevelNumber? = none,
  set: Int = generate.usual_set,  // any other number gives a different set of levels
  book: cli.File? = none,         // keep your bests in this scorebook
  player: Player? = none,         // your name in the scorebook
} where (book is none) == (player is none), "--book and --player go together"

pub data Challenge {
  book: cli.File?,  // keep your best in this scorebook
  player: Player?,  // your name in the scorebook
} where (book is none) == (player is none), "--book and --player go together"

pub data Pick {
  level: LevelNumber = 1,         // the level's number, which sets how hard it is
  set: Int = generate.usual_set,  // any other number gives a different set of levels
}

pub data Solve {
  limit: search.Limit = search.usual_limit,  // give up after this many positions
}

pub type Tilts = List<Direction> where it.size > 0

pub data Enter {
  book: cli.File,        // the club's scorebook
  player: Player,        // whose solution it is
  set: Int?,             // the set of levels, if it isn't 1
  level: LevelNumber?,   // the numbered level that it wins
  challenge: cli.File?,  // the friend's level that it wins
}
  where (level is none) != (challenge is none), "give either --level or --challenge",
    challenge is none or set is none, "--challenge can't go with --set"

pub data Scores {
  book: cli.File,        // the club's scorebook
  set: Int?,             // the set of levels, if it isn't 1
  level: LevelNumber?,   // rank the bests on this level
  challenge: cli.File?,  // rank the bests on a friend's level
}
  where challenge is none or (level is none and set is none),
    "--challenge can't go with --level or --set"

pub data Rename {
  book: cli.File,  // the club's scorebook
  from: Player,    // the name that's wrong
  to: Player,      // the right name
  merge: Bool,     // make them one player, if both names are in the book
} where from != to, "OLD and NEW are the same name"

pub Options is cli.Cli { command as "COMMAND" }

Numbered is cli.Cli {
  level as "--level N", set as "--set N", book as "--book FILE", player as "--player NAME"
}

Challenge is cli.Cli { book as "--book FILE", player as "--player NAME" }
Pick is cli.Cli { level as "--level N", set as "--set N" }
Solve is cli.Cli { limit as "--limit N" }

Enter is cli.Cli {
  book as "--book FILE",
  player as "--player NAME",
  set as "--set N",
  level as "--level N",
  challenge as "--challenge FILE"
}

Scores is cli.Cli {
  book as "--book FILE", set as "--set N", level as "--level N", challenge as "--challenge FILE"
}

Rename is cli.Cli { book as "--book FILE", from as "OLD", to as "NEW" }
