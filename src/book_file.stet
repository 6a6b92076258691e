// Reads and adds to the file that holds a scorebook.
import io
import ./book { Book }
import ./score { Referee, Win }
import ./standings
import ./text_file { FileError }

pub fn read(path: Path) -> Book {
  parse(path, io.read(path, text_file.max_bytes) catch e { fail text_file.disk_error(e) })
}

// Reads a book that's to be added to. A missing one is empty.
pub fn open(path: Path) -> Book {
  parse(path, text_file.read_if_there(path) else return Book {})
}

// Adds the win if it's a new best, and says whether it was. Saves take turns, and each one replaces
// the file in one step, so neither a race nor a kill can lose a line.
pub fn save(path: Path, referee: Referee, win: Win, wait: Duration) -> Bool {
  var is_new = false
  io.update(path, text_file.max_bytes, wait, found => {
    contents = with_win(path, found else [], referee, win)
    is_new = contents.size > (found?.size else 0)
    contents
  }) catch io.Error(e) {
    fail text_file.disk_error(e)
  }

  is_new
}

// Returns what the file is to hold.
fn with_win(path: Path, contents: [u8], referee: Referee, win: Win) -> List<u8> {
  claim if succeeds { book.keeps_lines(contents, result) }

  // It never writes over a file that isn't a scorebook.
  claim if book.parse(contents) is none { fails }

  saved = parse(path, contents)
  if not win.score.is_new_best(standings.best_of(saved, referee, win.entry.player)) {
    return copy contents
  }

  longer = book.with_line(contents, saved.has_heading, book.line_for(win.entry))
  if longer.size > text_file.max_bytes {
    fail FileError { path: path.display(), problem: :full_book }
  }

  longer
}

fn parse(path: Path, contents: [u8]) -> Book {
  book.parse(contents) else fail FileError { path: path.display(), problem: :not_a_book }
}
