// Watches a player's games, and puts each new best in the scorebook.
import extra/term_ui as ui
import ./book { Book }
import ./book_file
import ./layout
import ./play { Card, Play }
import ./score { Entry, Place, Player, Referee, Score, Win }
import ./standings
import ./text_file { FileError }

// The screen stands still while a save waits for its turn.
const wait_in_play = 200ms
const retry_interval = 500ms

// A new best that's waiting to be saved.
type Unsaved { referee: Referee, win: Win }

pub type Scorekeeper {
  path: Path,
  player: Player,
  // What the file held when it could last be read.
  book: Frozen<Book>,
  // These three are about the level that's open.
  referee: Referee,
  best: Score?,
  win: Win? = none,
  unsaved: List<Unsaved> = [],
  pub readonly problem: FileError? = none,
}
  // There's a warning just as long as a best isn't saved.
  claim (@problem is none) == @unsaved.is_empty()

pub fn Scorekeeper.new(path: Path, take book: Book, player: Player, place: Place) -> Scorekeeper {
  referee = Referee.new(place)
  best = standings.best_of(book, referee, player)
  Scorekeeper { path, player, book: Frozen.of(book), referee, best }
}

pub fn Scorekeeper.card(self) -> Card { Card { player: @player, best: @best, win: @win?.score } }

// This has to be called after every key, so that a win is saved before the next one. It adds
// any warning to the bottom of the screen.
pub fn Scorekeeper.watch(edit self, place: Place, play: Play) {
  if place != @referee.place {
    (@referee, @win) = (Referee.new(place), none)
    @look_up_best()
  }

  if not play.game.is_won() {
    @win = none
  } else if @win is none {
    @record(Entry { player: @player, place, manner: play.manner, tilts: play.game.moves })
  }

  if @problem is not none and ui.every("retry", retry_interval) { @try_to_save(wait_in_play) }
  if @problem is some(problem) { layout.show_not_saved(problem) }
}

fn Scorekeeper.record(edit self, entry: Entry) {
  win = @referee.judge(entry) else panic("the game isn't of the level that's being watched")
  @win = win
  @look_up_best()
  if win.score.is_new_best(@best) {
    @save_each(@unsaved + [Unsaved { referee: @referee, win }], wait_in_play)
  }
}

pub fn Scorekeeper.try_to_save(edit self, wait: Duration) {
  if not @unsaved.is_empty() { @save_each(@unsaved, wait) }
}

fn Scorekeeper.save_each(edit self, bests: [Unsaved], wait: Duration) {
  var unsaved = List<Unsaved>(), problem: FileError? = none
  for best in bests {
    // A shorter line may still fit in a full book. After any other failure, the rest would fail
    // too.
    if problem is some(e) and e.problem is not :full_book {
      unsaved.push(best)
      continue
    }

    _ = book_file.save(@path, best.referee, best.win, wait) catch e {
      unsaved.push(best)
      problem = e
    }
  }

  (@unsaved, @problem) = (unsaved, problem)
  @look_up_best()
}

pub fn Scorekeeper.unsaved_lines(self) -> List<Text> {
  @unsaved.map(best => book.line_for(best.win.entry))
}

// Others may have changed the book, so it's read again.
fn Scorekeeper.look_up_best(edit self) {
  @book = Frozen.of(book_file.open(@path)) catch _ { @book }
  @best = standings.best_of(@book, @referee, @player)
  for waiting in @unsaved {
    Win { entry, score, .. } = waiting.win
    if entry.place == @referee.place and score.is_new_best(@best) { @best = score }
  }
}
