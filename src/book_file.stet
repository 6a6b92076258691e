// Reads and changes the file that holds a scorebook.
import io
import system
import ./book { Book }
import ./score { Player, Referee, Win }
import ./standings
import ./text_file { FileError }

// For a book that's only looked at, which may be a pipe. It has to be there.
pub fn read(path: Path) -> Book { parse(path, text_file.read(path)) }

// A book that's to be changed, which can't be a pipe.
pub type BookFile {
  path: Path,
  // What it held when it could last be read. A missing book is empty.
  pub readonly book: Frozen<Book>,
  // A book that goes missing has been moved, so beginning another would split the club's wins.
  was_seen: Bool = false,
}
  claim every method {
    if old @was_seen { @was_seen }
  }

pub fn BookFile.open(path: Path) -> BookFile {
  contents = text_file.read_if_there(path) else return BookFile { path, book: Frozen.of(Book {}) }
  BookFile { path, book: Frozen.of(parse(path, contents)), was_seen: true }
}

pub fn BookFile.read_again(edit self) {
  now = BookFile.open(@path) catch e {
    // A disk that fails says nothing about what's in the book.
    if not rules_out_a_book(e.problem) { fail e }
    @book = Frozen.of(Book {})
    return
  }

  (@book, @was_seen) = (now.book, @was_seen or now.was_seen)
}

fn rules_out_a_book(problem: text_file.Problem) -> Bool {
  problem is :not_a_book | :disk(:is_folder | :not_folder | :not_file | :too_large)
}

// Adds a game's win if it's a new best. Any failure is reported, so that the game can try again.
pub fn BookFile.save(edit self, referee: Referee, win: Win, wait: Duration) {
  path = @path
  _ = @take_turn(wait, contents => with_win(path, contents, referee, win)) catch TurnError(e) {
    fail e.cause
  }
}

// Adds a friend's win if it's a new best, and says whether it was.
pub fn BookFile.enter(edit self, referee: Referee, win: Win) -> Bool {
  (path, opened) = (@path, @book)
  count = @change_or_sync(
    contents => with_win(path, contents, referee, win),
    was_needed: _ => is_new_best(opened, referee, win),
  )

  count > 0
}

// Returns how many lines were renamed.
pub fn BookFile.rename(edit self, from: Player, to: Player, may_merge: Bool) -> Size {
  path = @path
  if not @was_seen { fail missing(path) }
  expected = count_to_rename(@book, from, to, may_merge)
  @change_or_sync(
    contents => with_new_name(path, contents, from, to, may_merge),
    // It goes by the book as it was at its turn, if it got that far.
    was_needed: stage => match stage {
      :waiting => expected > 0
      :refused => true
      :writing(_, count) => count > 0
    },
  )
}

// What the file is to hold, and how many lines that adds or renames.
data Change { contents: List<u8>, count: Size }

// How far a turn at the book got.
type Stage =
  | waiting
  // The book had been moved, wasn't a scorebook or was too full.
  | refused
  | writing(before: List<u8>, count: Size)

data TurnError { cause: FileError, stage: Stage }

// A command failed, but the book may have been changed all the same.
pub data MayHaveChanged { cause: FileError }

pub fn MayHaveChanged.message(self) -> LogLine {
  "{@cause.message()}. The change may have been made, so check with scores."
}

// Makes a command's change, and returns its count. This syncs the book even if it changes nothing,
// in case an earlier try failed just short of that. But a book that can't be written is only a
// failure if there was something to change, which `was_needed` says.
fn BookFile.change_or_sync<E>(
  edit self,
  change: readonly fn([u8]) -> Change fails E | FileError,
  was_needed: fn(Stage) -> Bool,
) -> Size {
  @take_turn(forever, change) catch TurnError(e) {
    // A disk can fail once the new file is in place, so look at whether the old one is still there.
    if e.stage is :writing(before, count) and count > 0 and not holds(@path, before) {
      fail MayHaveChanged { cause: e.cause }
    }

    if was_needed(e.stage) { fail e.cause }
    0
  }
}

// Every change to the book goes through here. They take turns, and each one replaces the file in
// one step, so neither a race nor a kill can lose a line. Returns the change's count.
fn BookFile.take_turn<E>(
  edit self,
  wait: Duration,
  change: readonly fn([u8]) -> Change fails E | FileError,
) -> Size {
  var stage = Stage.waiting
  {
    io.update(@path, text_file.max_bytes, wait, found => {
      @was_seen = @was_seen or (found is some(text) and book.parse(text) is not none)
      if found is none and @was_seen { fail missing(@path) }
      before = found else []
      Change { contents, count } = take change(before)
      stage = :writing(before, count)
      contents
    }) catch FileError(e) {
      fail TurnError { cause: e, stage: :refused }
    }
  } catch io.Error(e) {
    fail TurnError { cause: text_file.disk_error(e), stage }
  }

  :writing(_, count) = stage else panic("an update that succeeds has asked for its change")
  count
}

fn with_win(path: Path, contents: [u8], referee: Referee, win: Win) -> Change {
  claim if succeeds { book.keeps_lines(contents, result.contents) }

  // It never writes over a file that isn't a scorebook.
  claim if book.parse(contents) is none { fails }

  saved = parse(path, contents)
  if not is_new_best(saved, referee, win) { return Change { contents, count: 0 } }
  added = book.with_line(contents, saved.has_heading, book.line_for(win.entry))
  Change { contents: within_limit(path, added), count: 1 }
}

fn is_new_best(found: Book, referee: Referee, win: Win) -> Bool {
  win.score.is_new_best(standings.best_of(found, referee, win.entry.player))
}

// A rename would have made two players one.
pub data NameTaken { player: Player }

pub fn NameTaken.message(self) -> LogLine {
  "{system.unquoted_line(@player.name)} is in the book already. If they're one child, add --merge."
}

fn with_new_name(path: Path, contents: [u8], from: Player, to: Player, may_merge: Bool) -> Change {
  // Two players never become one unless that was asked for.
  claim if succeeds and not may_merge {
    if book.parse(contents) is some(was) and book.parse(result.contents) is some(now) {
      book.keeps_players_apart(was, now)
    }
  }

  count = count_to_rename(parse(path, contents), from, to, may_merge)
  renamed = book.renamed(contents, from, to)
  proof book.players_stay_apart(contents, renamed, from, to)
  Change { contents: within_limit(path, renamed), count }
}

fn count_to_rename(found: Book, from: Player, to: Player, may_merge: Bool) -> Size {
  claim fails == (found.has(from) and found.has(to) and not may_merge)

  count = found.count_lines_of(from)
  if count > 0 and not may_merge and found.count_lines_of(to) > 0 { fail NameTaken { player: to } }
  count
}

// Returns false if it can't tell.
fn holds(path: Path, contents: [u8]) -> Bool {
  found = text_file.read_if_there(path) catch _ { return false }
  contents == (found else [])
}

// A larger book could never be read again.
fn within_limit(path: Path, take contents: List<u8>) -> List<u8> {
  if contents.size > text_file.max_bytes {
    fail FileError { path: path.display(), problem: :full_book }
  }

  contents
}

fn parse(path: Path, contents: [u8]) -> Book {
  book.parse(contents) else fail FileError { path: path.display(), problem: :not_a_book }
}

fn missing(path: Path) -> FileError { FileError { path: path.display(), problem: :disk(:missing) } }
