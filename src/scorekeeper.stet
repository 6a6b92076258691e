// Watches a player's games, puts each new best in the scorebook, and notices if one goes from it.
import extra/term_ui as ui
import ./book { Book }
import ./book_file { BookFile }
import ./layout
import ./play { Card, Play }
import ./score { Entry, Place, Player, Referee, Score, Win }
import ./standings
import ./text_file { FileError }

// The screen stands still while a save waits for its turn.
const wait_in_play = 200ms
const retry_interval = 500ms

// A win that was the player's best on its level when they won it.
type BestWin { referee: Referee, win: Win }

fn BestWin.is_gone_from(self, book: Book) -> Bool {
  // Any of the player's own wins of that level will do, if it's as good, and nothing else will.
  claim result == every line in book.lines {
    if line.entry.player == @win.entry.player and @referee.judge(line.entry) is some(other) {
      @win.score.beats(other.score)
    }
  }

  @win.score.is_new_best(standings.best_of(book, @referee, @win.entry.player))
}

type OpenLevel {
  referee: Referee,
  // The player's best here, whether it's in the book or waiting.
  best_score: Score?,
  // The win that's on the tray.
  win: Win? = none,
}

// The bests that couldn't be saved yet, and why not.
type Waiting { bests: List<BestWin> = [], save_problem: FileError? = none }
  // There's a warning just as long as a best isn't saved.
  claim (@save_problem is none) == @bests.is_empty()

// The bests that this game has saved, and whether they're still in the book.
type Saved {
  bests: Map<Place, BestWin> = Map(),
  // Those that the book didn't have when it could last be read.
  gone: List<BestWin> = [],
  read_problem: FileError? = none,
}

fn Saved.add(edit self, best: BestWin) {
  // A worse win doesn't make up for one that's gone.
  place = best.referee.place
  if best.win.score.is_new_best(@bests.get(place)?.win.score) { @bests[place] = best }
}

// If it has nothing to report, the book has every one of the bests.
spec fn Saved.is_up_to_date(self, book: Book) -> Bool {
  if @read_problem is none and @gone.is_empty() {
    every _, best in @bests { not best.is_gone_from(book) }
  }
}

// Reads the book again, and works out which of the bests are gone from it.
fn Saved.check_against(edit self, edit file: BookFile) {
  claim @is_up_to_date(file.book)

  file.read_again() catch e {
    @read_problem = e
    return
  }

  @read_problem = none
  @gone = @bests.values().filter(best => best.is_gone_from(file.book))
}

pub type Scorekeeper {
  file: BookFile,
  player: Player,
  level: OpenLevel,
  waiting: Waiting = Waiting {},
  saved: Saved = Saved {},
}

pub fn Scorekeeper.new(take file: BookFile, player: Player, place: Place) -> Scorekeeper {
  referee = Referee.new(place)
  best_score = standings.best_of(file.book, referee, player)
  Scorekeeper { file, player, level: OpenLevel { referee, best_score } }
}

pub fn Scorekeeper.card(self) -> Card {
  Card { player: @player, best: @level.best_score, win: @level.win?.score }
}

// This has to be called after every key, so that a win is saved before the next one. It adds
// any warning to the bottom of the screen.
pub fn Scorekeeper.watch(edit self, place: Place, play: Play) {
  if place != @level.referee.place {
    @level = OpenLevel { referee: Referee.new(place), best_score: none }
    @catch_up_with_book()
  }

  if not play.game.is_won() {
    @level.win = none
  } else if @level.win is none {
    @record(Entry { player: @player, place, manner: play.manner, tilts: play.game.moves })
  }

  has_warning = @waiting.save_problem is not none or not @saved.gone.is_empty()
  if has_warning and ui.every("retry", retry_interval) {
    @save_and_catch_up(@waiting.bests, wait_in_play)
  }

  if @waiting.save_problem is some(problem) {
    layout.show_not_saved(problem)
  } else if not @saved.gone.is_empty() {
    layout.show_gone(@saved.gone.size)
  }
}

fn Scorekeeper.record(edit self, entry: Entry) {
  win = @level.referee.judge(entry) else panic("the game isn't of the level that's being watched")
  @level.win = win
  @catch_up_with_book()
  if win.score.is_new_best(@level.best_score) {
    @save_and_catch_up(@waiting.bests + [BestWin { referee: @level.referee, win }], wait_in_play)
  }
}

// Those of the bests that can't be saved become the waiting ones.
fn Scorekeeper.save_and_catch_up(edit self, bests: [BestWin], wait: Duration) {
  claim @saved.is_up_to_date(@file.book)

  var unsaved = List<BestWin>(), save_problem: FileError? = none
  for best in bests {
    // A shorter line may still fit in a full book. After any other failure, the rest would fail
    // too.
    if save_problem is some(e) and e.problem is not :full_book {
      unsaved.push(best)
      continue
    }

    @file.save(best.referee, best.win, wait) catch e {
      unsaved.push(best)
      save_problem = e
      continue
    }

    @saved.add(best)
  }

  @waiting = Waiting { bests: unsaved, save_problem }
  @catch_up_with_book()
}

// Others may have changed the book, and so which wins are gone and what the best score is.
fn Scorekeeper.catch_up_with_book(edit self) {
  claim @saved.is_up_to_date(@file.book)

  @saved.check_against(edit @file)
  @level.best_score = @best_in_book_or_waiting()
}

fn Scorekeeper.best_in_book_or_waiting(self) -> Score? {
  var best_score = standings.best_of(@file.book, @level.referee, @player)
  for best in @waiting.bests {
    Win { entry, score, .. } = best.win
    if entry.place == @level.referee.place and score.is_new_best(best_score) { best_score = score }
  }

  best_score
}

// Lines to print on leaving, and what to say below them.
pub data Loss { lines: List<Text>, message: LogLine }

fn Loss.new(bests: [BestWin], take message: LogLine) -> Loss {
  Loss { lines: bests.map(best => book.line_for(best.win.entry)), message }
}

// Tries once more to save any bests, and returns those that it can't find in the book.
pub fn Scorekeeper.leave(edit self, wait: Duration) -> List<Loss> {
  // It's only silent if no best is waiting, and the book has every one that was saved.
  claim if result.is_empty() {
    @waiting.bests.is_empty() and every _, best in @saved.bests {
      @saved.read_problem is none and not best.is_gone_from(@file.book)
    }
  }

  @save_and_catch_up(@waiting.bests, wait)
  var losses = List<Loss>()
  if @waiting.save_problem is some(e) {
    message: LogLine = "the lines that aren't saved are printed above: {e.message()}"
    losses.push(Loss.new(@waiting.bests, message))
  }

  if @saved.read_problem is some(e) and not @saved.bests.is_empty() {
    message: LogLine = "the wins that may be gone from the book are printed above: {e.message()}"
    losses.push(Loss.new(@saved.bests.values(), message))
  } else if not @saved.gone.is_empty() {
    losses.push(Loss.new(@saved.gone, "the wins that are gone from the book are printed above"))
  }

  losses
}
