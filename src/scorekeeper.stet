// Watches a player's games, and puts each new best in the scorebook.
import ./book { Book }
import ./book_file
import ./play { Card, Play }
import ./score { Entry, Place, Player, Referee, Score, Win }
import ./standings

// The screen stands still while a save waits for its turn.
const wait_in_play = 200ms

pub type Scorekeeper {
  path: Path,
  player: Player,
  // What the file held when it could last be read.
  book: Frozen<Book>,
  // These three are about the level that's open.
  referee: Referee,
  best: Score?,
  win: Win? = none,
}

pub fn Scorekeeper.new(path: Path, take book: Book, player: Player, place: Place) -> Scorekeeper {
  referee = Referee.new(place)
  best = standings.best_of(book, referee, player)
  Scorekeeper { path, player, book: Frozen.of(book), referee, best }
}

pub fn Scorekeeper.card(self) -> Card { Card { player: @player, best: @best, win: @win?.score } }

// This has to be called after every key, so that a win is saved before the next one.
pub fn Scorekeeper.watch(edit self, place: Place, play: Play) {
  if place != @referee.place {
    (@referee, @win) = (Referee.new(place), none)
    @look_up_best()
  }

  if not play.game.is_won() {
    @win = none
  } else if @win is none {
    @record(Entry { player: @player, place, manner: play.manner, tilts: play.game.moves })
  }
}

fn Scorekeeper.record(edit self, entry: Entry) {
  win = @referee.judge(entry) else panic("the game isn't of the level that's being watched")
  @win = win
  _ = book_file.save(@path, @referee, win, wait_in_play) catch _ {}
  @look_up_best()
}

// Others may have changed the book, so it's read again.
fn Scorekeeper.look_up_best(edit self) {
  @book = Frozen.of(book_file.open(@path)) catch _ { @book }
  @best = standings.best_of(@book, @referee, @player)
}
