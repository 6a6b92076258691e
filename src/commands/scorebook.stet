// enter, scores and rename.
import cli
import io
import ../book_file { BookFile, MayHaveChanged }
import ../generate { LevelNumber }
import ../layout
import ../level_file
import ../score { Entry, Place, Referee }
import ../standings
import ../text_file
import ./command_line { Enter, Rename, Scores, Tilts }
import ./exit

// Returns none if the options don't name a level.
fn named_place(set: Int?, level: LevelNumber?, challenge: cli.File?) -> Place? {
  if challenge is some(file) { return :challenge(level_file.read(file.path())) }
  :numbered(set else generate.usual_set, try level)
}

// Losing the output doesn't undo a change to the book.
fn announce(outcome: Str, has_changed: Bool) {
  io.write_stdout(outcome) catch e {
    cause = text_file.disk_error(e)
    if has_changed { fail MayHaveChanged { cause } }
    fail cause
  }
}

pub fn enter_solution(tilts: Tilts, options: Enter) -> u8 {
  place = named_place(options.set, options.level, options.challenge)
    else panic("the options have to name a level")
  var file = BookFile.open(options.book.path())
  referee = Referee.new(place)
  win = referee.judge(Entry { player: options.player, place, manner: :alone, tilts }) else {
    io.write_stdout("Not a win.\n")
    return exit.not_a_win
  }

  is_new = file.enter(referee, win)
  verdict = if is_new { "New best." } else { "Not a new best." }
  announce(
    "Won in {layout.tilts(win.score.tilts)}: {score.stars(win.score.stars)}. {verdict}\n",
    has_changed: is_new,
  )
  0
}

pub fn print_scores(options: Scores) -> u8 {
  book = book_file.read(options.book.path())
  scores = match named_place(options.set, options.level, options.challenge) {
    some(place) => standings.level_table(book, place)
    none => standings.set_table(book, options.set else generate.usual_set)
  }

  ignored = book.malformed.map(number => (number, "it's malformed"))
    + scores.false_wins.map(number => (number, "its tilts don't win"))
  for (number, reason) in ignored.sorted() {
    io.print_error("seedtray: line {number} of the book doesn't count: {reason}")
  }

  io.write_stdout(
    if scores.rows.is_empty() { "No wins yet.\n" } else { scores.rows.join("\n") + "\n" }
  )
  0
}

pub fn rename_player(options: Rename) -> u8 {
  var file = BookFile.open(options.book.path())
  count = file.rename(options.from, options.to, options.merge)
  if count == 0 {
    io.write_stdout("{options.from} isn't in the book.\n")
    return exit.not_in_book
  }

  announce(
    "Renamed {options.from} to {options.to} in {count.with_noun("line")}.\n",
    has_changed: true,
  )
  0
}
