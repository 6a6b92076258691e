// Watches a player's games, puts each new best in the scorebook, and notices if one goes from it.
import extra/term_ui as ui
import ./book { Book }
import ./book_file { BookFile }
import ./layout
import ./play { Card, Play }
import ./score { Entry, Place, Player, Referee, Score, Win }
import ./standings
import ./text_file { FileError }

// The screen stands still while a save waits for its turn.
const wait_in_play = 200ms
const retry_interval = 500ms

// A win that was a new best.
type Best { referee: Referee, win: Win }

fn Best.is_gone_from(self, book: Book) -> Bool {
  // Any of the player's own wins of that level will do, if it's as good, and nothing else will.
  claim result == every line in book.lines {
    if line.entry.player == @win.entry.player and @referee.judge(line.entry) is some(other) {
      @win.score.beats(other.score)
    }
  }

  @win.score.is_new_best(standings.best_of(book, @referee, @win.entry.player))
}

pub type Scorekeeper {
  file: BookFile,
  read_problem: FileError? = none,
  player: Player,
  // These three are about the level that's open.
  referee: Referee,
  best: Score?,
  win: Win? = none,
  unsaved: List<Best> = [],
  problem: FileError? = none,
  // The best that this game has saved on each level, and those that the last reading didn't have.
  saved: Map<Place, Best> = Map(),
  gone: List<Best> = [],
}
  // There's a warning just as long as a best isn't saved.
  claim (@problem is none) == @unsaved.is_empty()

pub fn Scorekeeper.new(take file: BookFile, player: Player, place: Place) -> Scorekeeper {
  referee = Referee.new(place)
  best = standings.best_of(file.book, referee, player)
  Scorekeeper { file, player, referee, best }
}

pub fn Scorekeeper.card(self) -> Card { Card { player: @player, best: @best, win: @win?.score } }

// This has to be called after every key, so that a win is saved before the next one. It adds
// any warning to the bottom of the screen.
pub fn Scorekeeper.watch(edit self, place: Place, play: Play) {
  if place != @referee.place {
    (@referee, @win) = (Referee.new(place), none)
    @look_up_best()
  }

  if not play.game.is_won() {
    @win = none
  } else if @win is none {
    @record(Entry { player: @player, place, manner: play.manner, tilts: play.game.moves })
  }

  if (@problem is not none or not @gone.is_empty()) and ui.every("retry", retry_interval) {
    @save_and_check(wait_in_play)
  }

  if @problem is some(problem) {
    layout.show_not_saved(problem)
  } else if not @gone.is_empty() {
    layout.show_gone(@gone.size)
  }
}

fn Scorekeeper.record(edit self, entry: Entry) {
  win = @referee.judge(entry) else panic("the game isn't of the level that's being watched")
  @win = win
  @look_up_best()
  if win.score.is_new_best(@best) {
    @save_each(@unsaved + [Best { referee: @referee, win }], wait_in_play)
  }
}

// Tries the unsaved bests again, and looks for the saved ones in the book.
fn Scorekeeper.save_and_check(edit self, wait: Duration) { @save_each(@unsaved, wait) }

fn Scorekeeper.save_each(edit self, bests: [Best], wait: Duration) {
  var unsaved = List<Best>(), problem: FileError? = none
  for best in bests {
    // A shorter line may still fit in a full book. After any other failure, the rest would fail
    // too.
    if problem is some(e) and e.problem is not :full_book {
      unsaved.push(best)
      continue
    }

    @file.save(best.referee, best.win, wait) catch e {
      unsaved.push(best)
      problem = e
      continue
    }

    // A worse win doesn't make up for one that's gone.
    place = best.referee.place
    if best.win.score.is_new_best(@saved.get(place)?.win.score) { @saved[place] = best }
  }

  (@unsaved, @problem) = (unsaved, problem)
  @look_up_best()
}

// Lines to print on leaving, and what to say below them.
pub data Loss { lines: List<Text>, message: LogLine }

fn Loss.new(bests: [Best], take message: LogLine) -> Loss {
  Loss { lines: bests.map(best => book.line_for(best.win.entry)), message }
}

// Tries once more to save any bests, and returns those that it can't find in the book.
pub fn Scorekeeper.leave(edit self, wait: Duration) -> List<Loss> {
  // It's only silent if no best is waiting, and the book has every one that was saved.
  claim if result.is_empty() {
    @unsaved.is_empty()
      and every _, best in @saved { @read_problem is none and not best.is_gone_from(@file.book) }
  }

  @save_and_check(wait)
  var losses = List<Loss>()
  if @problem is some(e) {
    losses.push(Loss.new(@unsaved, "the lines that aren't saved are printed above: {e.message()}"))
  }

  if @read_problem is some(e) and not @saved.is_empty() {
    message: LogLine = "the wins that may be gone from the book are printed above: {e.message()}"
    losses.push(Loss.new(@saved.values(), message))
  } else if not @gone.is_empty() {
    losses.push(Loss.new(@gone, "the wins that are gone from the book are printed above"))
  }

  losses
}

// Others may have changed the book, so it's read again.
fn Scorekeeper.look_up_best(edit self) {
  @read_book()
  @best = standings.best_of(@file.book, @referee, @player)
  for waiting in @unsaved {
    Win { entry, score, .. } = waiting.win
    if entry.place == @referee.place and score.is_new_best(@best) { @best = score }
  }
}

fn Scorekeeper.read_book(edit self) {
  @file.read_again() catch e {
    @read_problem = e
    return
  }

  @read_problem = none
  @gone = @saved.values().filter(best => best.is_gone_from(@file.book))
}
