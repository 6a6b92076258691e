// A scorebook as text. Children edit it, so nothing in it is taken on trust.
//
//     Seed tray scorebook
//     ANN,set 1 level 2,alone,left down right
//     BEN,+---+---+/|( )  o |/+---+---+,hinted,left
part lemmas/book

import ./drawing { byte_order_mark, non_breaking_space }
import ./generate { LevelNumber }
import ./grid { Direction }
import ./score { Entry, Manner, Place, Player }

const heading = "Seed tray scorebook"

pub data Line { number: Size, entry: Entry }

pub data Book {
  has_heading: Bool = false,
  lines: List<Line> = [],
  // The numbers of the lines that couldn't be read.
  malformed: List<Size> = [],
}

pub fn Book.count_lines_of(self, player: Player) -> Size {
  @lines.count(line => line.entry.player == player)
}

pub spec fn Book.has(self, player: Player) -> Bool {
  any line in @lines { line.entry.player == player }
}

// Returns none if it isn't a scorebook. A text with nothing but blank lines is an empty one.
pub fn parse(contents: [u8]) -> Book? {
  // What's read from a line depends on that line alone, and no entry is skipped or made up.
  claim if result is some(book) { are_entries_of(book.lines, contents.parts('\n')) }
  claim if result is not none { are_all_read(contents.parts('\n')) }
  claim (result is not none) == has_heading_first(contents.parts('\n'))

  var book = Book {}
  written = contents.split('\n').list()
  for at, raw in written {
    invariant are_entries_of(book.lines, written[..at]) and are_all_read(written[..at])
    invariant has_heading_first(written[..at]) and book.has_heading != are_blank(written[..at])

    number = at + 1
    line = tidied(raw, number)
    if parse_entry(line) is some(entry) {
      if not book.has_heading { return none }
      book.lines.push(Line { number, entry })
    } else if line.is_empty() {
      continue
    } else if book.has_heading {
      book.malformed.push(number)
    } else if line == heading.bytes {
      book.has_heading = true
    } else {
      return none
    }
  }

  book
}

spec fn are_entries_of(lines: [Line], written: [[u8]]) -> Bool {
  (every line in lines {
    1 <= line.number <= written.size
      and parse_entry(tidied(written[line.number - 1], line.number)) == line.entry
  })
    and every at in 0..written.size {
      if parse_entry(tidied(written[at], at + 1)) is some(entry) {
        any line in lines { line.number == at + 1 and line.entry == entry }
      }
    }
}

// Reading each line came to an end, so a proof may ask what it gave.
spec fn are_all_read(written: [[u8]]) -> Bool {
  written.size <= Size.max_items()
    and every at, raw in written { parse_entry(tidied(raw, at + 1)) returns _ }
}

spec fn are_blank(written: [[u8]]) -> Bool {
  every at, raw in written { tidied(raw, at + 1).is_empty() }
}

spec fn has_heading_first(written: [[u8]]) -> Bool {
  every at, raw in written {
    if are_blank(written[..at]) {
      tidied(raw, at + 1).is_empty() or tidied(raw, at + 1) == heading.bytes
    }
  }
}

// Undoes what editors and chat apps do unseen, as reading a level does.
fn tidied(line: [u8], number: Int) -> List<u8> {
  unmarked = if number == 1 { line.strip_prefix(byte_order_mark) else line } else { line }
  copy unmarked.replace(non_breaking_space, " ").trim()
}

fn parse_entry(line: [u8]) -> Entry? {
  if not line.is_ascii() { return none }
  [name, place, manner, tilts] = (try line.utf8()).split(',').list() else return none
  Entry {
    player: try Player.named(name),
    place: try parse_place(place),
    manner: try Manner.from_name(manner),
    tilts: try parse_tilts(tilts),
  }
}

fn parse_place(field: Str) -> Place? {
  if field.split(' ').list() is ["set", set, "level", number] {
    return :numbered(try set.to_int(), try LevelNumber.of(try number.to_int()))
  }

  :challenge(drawing.parse(field.replace("/", "\n")) catch _ { return none })
}

fn parse_tilts(field: Str) -> List<Direction>? {
  var tilts = List<Direction>()
  for word in field.words() { tilts.push(try Direction.from_name(word)) }
  if tilts.is_empty() { none } else { tilts }
}

pub fn line_for(entry: Entry) -> Text {
  place = match entry.place {
    :numbered(set, number) => "set {set} level {number}"
    :challenge(level) => drawing.draw(level).trim_end().replace("\n", "/")
  }

  tilts = entry.tilts.map(direction => direction.name).join(" ")
  "{entry.player},{place},{entry.manner.name},{tilts}"
}

// Adds a line at the end, after the heading if the book has none yet.
pub fn with_line(contents: [u8], has_heading: Bool, line: Str) -> List<u8> {
  claim keeps_lines(contents, result)

  added: Text = if has_heading { "{line}\n" } else { "{heading}\n{line}\n" }
  if contents.is_empty() { return added.into_bytes() }

  // Somebody's editor may have left the last line open.
  open_ended = contents.strip_suffix("\n") else contents

  concat([open_ended, "\n", added])
}

// Every line is still there, whole, and has the same number.
pub spec fn keeps_lines(before: [u8], after: [u8]) -> Bool {
  after.starts_with(before) and every at, line in before.parts('\n') {
    line.is_empty() or after.parts('\n').get(at) == line
  }
}

// So every entry is read just as it was.
pub proof fn no_entry_is_lost(before: [u8], after: [u8]) {
  require keeps_lines(before, after)
  claim if parse(before) is some(was) and parse(after) is some(now) {
    every line in was.lines { now.lines.has(line) }
  }
}

// Gives each of a player's lines another name, and leaves every other byte as it's written.
pub fn renamed(contents: [u8], from: Player, to: Player) -> List<u8> {
  claim changes_only_names(contents.parts('\n'), result.parts('\n'), from, to)

  var lines = List<List<u8>>()
  written = contents.split('\n').list()
  proof lines_have_no_break(contents)
  for at, raw in written {
    invariant changes_only_names(written[..at], lines, from, to)
    invariant every line in lines { not line.has('\n') }

    if parse_entry(tidied(raw, at + 1))?.player == from {
      proof the_name_ends_at_the_comma(raw, at + 1, from)
      lines.push(with_name(raw, from, to))
    } else {
      lines.push(copy raw)
    }
  }

  proof joined_lines_split_back(lines)
  lines.join("\n")
}

// The name may be indented, but it always ends at the first comma.
fn with_name(raw: [u8], from: Player, to: Player) -> List<u8> {
  end = raw.find_or_end(',')
  concat([raw[..end - from.name.size], to.name, raw[end..]])
}

// Each of the player's lines has the new name, and every other line is byte for byte the same.
pub spec fn changes_only_names(before: [[u8]], after: [[u8]], from: Player, to: Player) -> Bool {
  after.size == before.size and every at, raw in before {
    if parse_entry(tidied(raw, at + 1))?.player == from {
      swaps_name(raw, after[at], from, to)
    } else {
      after[at] == raw
    }
  }
}

spec fn swaps_name(before: [u8], after: [u8], from: Player, to: Player) -> Bool {
  end = before.find_or_end(',')
  start = end - from.name.size
  start >= 0
    and score.spells(before[start..end], from)
    and after == before[..start] + to.name.bytes + before[end..]
}

pub spec fn renamed_line(line: Line, from: Player, to: Player) -> Line {
  if line.entry.player == from {
    Line { ..line, entry: Entry { ..line.entry, player: to } }
  } else {
    line
  }
}

// So it's still a book. Every entry is read just as it was, but for that name, and none is added.
pub proof fn only_the_player_changes(before: [u8], after: [u8], from: Player, to: Player) {
  require changes_only_names(before.parts('\n'), after.parts('\n'), from, to)
  claim if parse(before) is some(was) {
    parse(after) is some(now)
      and (every line in was.lines { now.lines.has(renamed_line(line, from, to)) })
      and every line in now.lines {
        any source in was.lines { line == renamed_line(source, from, to) }
      }
  }

  if parse(before) is not none and parse(after) returns _ {
    renamed_lines_read_back(before.parts('\n'), after.parts('\n'), from, to)
    the_heading_stays_first(before.parts('\n'), after.parts('\n'), from, to)
  }
}

// And the old name has no entry left for a table to show.
pub proof fn the_old_name_is_gone(before: [u8], after: [u8], from: Player, to: Player) {
  require changes_only_names(before.parts('\n'), after.parts('\n'), from, to), from != to
  claim if parse(before) is not none and parse(after) is some(now) {
    every line in now.lines { line.entry.player != from }
  }

  only_the_player_changes(before, after, from, to)
}

// Any two lines that were different players' still are.
pub spec fn keeps_players_apart(was: Book, now: Book) -> Bool {
  every one in was.lines {
    every other in was.lines {
      if shares_a_player(now, one.number, other.number) { one.entry.player == other.entry.player }
    }
  }
}

spec fn shares_a_player(book: Book, first: Int, second: Int) -> Bool {
  any one in book.lines {
    any other in book.lines {
      one.number == first and other.number == second and one.entry.player == other.entry.player
    }
  }
}

// A rename can only join two players if both names are in the book.
pub proof fn players_stay_apart(before: [u8], after: [u8], from: Player, to: Player) {
  require changes_only_names(before.parts('\n'), after.parts('\n'), from, to)
  claim if parse(before) is some(was) and parse(after) is some(now) {
    (was.has(from) and was.has(to)) or keeps_players_apart(was, now)
  }

  only_the_player_changes(before, after, from, to)
}
