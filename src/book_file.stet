// Reads and changes the file that holds a scorebook.
import io
import ./book { Book }
import ./score { Player, Referee, Win }
import ./standings
import ./text_file { FileError }

// For a book that's only looked at, which may be a pipe. It has to be there.
pub fn read(path: Path) -> Book { parse(path, text_file.read(path)) }

// A book that's to be changed, which can't be a pipe.
pub type BookFile {
  path: Path,
  // What it held when it could last be read. A missing book is empty.
  pub readonly book: Frozen<Book>,
  // A book that goes missing has been moved, so beginning another would split the club's wins.
  was_seen: Bool = false,
}
  claim every method {
    if old @was_seen { @was_seen }
  }

pub fn BookFile.open(path: Path) -> BookFile {
  contents = text_file.read_if_there(path) else return BookFile { path, book: Frozen.of(Book {}) }
  BookFile { path, book: Frozen.of(parse(path, contents)), was_seen: true }
}

pub fn BookFile.read_again(edit self) {
  now = BookFile.open(@path) catch e {
    // A disk that fails says nothing about what's in the book.
    if not rules_out_a_book(e.problem) { fail e }
    @book = Frozen.of(Book {})
    return
  }

  (@book, @was_seen) = (now.book, @was_seen or now.was_seen)
}

fn rules_out_a_book(problem: text_file.Problem) -> Bool {
  problem is :not_a_book | :disk(:is_folder | :not_folder | :not_file | :too_large)
}

// Adds the win if it's a new best, and says whether it was. Saves take turns, and each one replaces
// the file in one step, so neither a race nor a kill can lose a line.
pub fn BookFile.save(edit self, referee: Referee, win: Win, wait: Duration) -> Bool {
  var before = List<u8>(), is_new = false
  io.update(@path, text_file.max_bytes, wait, found => {
    @was_seen = @was_seen or (found is some(text) and book.parse(text) is not none)
    if found is none and @was_seen { fail missing(@path) }
    before = found else []
    contents = with_win(@path, before, referee, win)
    is_new = contents.size > before.size
    contents
  }) catch io.Error(e) {
    fail write_error(e, @path, before, was_changing: is_new)
  }

  is_new
}

// Returns what the file is to hold.
fn with_win(path: Path, contents: [u8], referee: Referee, win: Win) -> List<u8> {
  claim if succeeds { book.keeps_lines(contents, result) }

  // It never writes over a file that isn't a scorebook.
  claim if book.parse(contents) is none { fails }

  saved = parse(path, contents)
  if not win.score.is_new_best(standings.best_of(saved, referee, win.entry.player)) {
    return copy contents
  }

  within_limit(path, book.with_line(contents, saved.has_heading, book.line_for(win.entry)))
}

// A rename would have made two players one.
pub data NameTaken { player: Player }

// Returns how many lines were renamed. It takes its turn with the saves, so it loses none of them.
pub fn BookFile.rename(self, from: Player, to: Player, may_merge: Bool) -> Size {
  path = @path
  if not @was_seen { fail missing(path) }
  var count = count_to_rename(@book, from, to, may_merge)
  var before = List<u8>(), has_had_turn = false

  // This syncs the book even if it changes nothing, in case an earlier try failed just short of
  // that.
  io.update(path, text_file.max_bytes, wait: forever, found => {
    before = found else fail missing(path)
    renamed = with_new_name(path, before, from, to, may_merge)
    (count, has_had_turn) = (renamed.count, true)
    renamed.contents
  }) catch io.Error(e) {
    // A book that can't be written is only a failure if there was something to rename.
    if count > 0 {
      fail write_error(e, path, before, was_changing: has_had_turn)
    }
  }

  count
}

// What the file is to hold, and how many of its lines have changed.
data Renamed { contents: List<u8>, count: Size }

fn with_new_name(path: Path, contents: [u8], from: Player, to: Player, may_merge: Bool) -> Renamed {
  // Two players never become one unless that was asked for.
  claim if succeeds and not may_merge {
    if book.parse(contents) is some(was) and book.parse(result.contents) is some(now) {
      book.keeps_players_apart(was, now)
    }
  }

  count = count_to_rename(parse(path, contents), from, to, may_merge)
  renamed = book.renamed(contents, from, to)
  proof book.players_stay_apart(contents, renamed, from, to)
  Renamed { contents: within_limit(path, renamed), count }
}

fn count_to_rename(found: Book, from: Player, to: Player, may_merge: Bool) -> Size {
  claim fails == (found.has(from) and found.has(to) and not may_merge)

  count = found.count_lines_of(from)
  if count > 0 and not may_merge and found.count_lines_of(to) > 0 { fail NameTaken { player: to } }
  count
}

// A disk can fail once the new file is in place, so this looks at whether the old one is still
// there.
fn write_error(e: io.Error, path: Path, before: [u8], was_changing: Bool) -> FileError {
  FileError {
    ..text_file.disk_error(e),
    may_have_changed: was_changing and not holds(path, before),
  }
}

// Returns false if it can't tell.
fn holds(path: Path, contents: [u8]) -> Bool {
  found = text_file.read_if_there(path) catch _ { return false }
  contents == (found else [])
}

// A larger book could never be read again.
fn within_limit(path: Path, take contents: List<u8>) -> List<u8> {
  if contents.size > text_file.max_bytes {
    fail FileError { path: path.display(), problem: :full_book }
  }

  contents
}

fn parse(path: Path, contents: [u8]) -> Book {
  book.parse(contents) else fail FileError { path: path.display(), problem: :not_a_book }
}

fn missing(path: Path) -> FileError { FileError { path: path.display(), problem: :disk(:missing) } }
