// A scorebook as text. Children edit it, so nothing in it is taken on trust.
//
//     Seed tray scorebook
//     ANN,set 1 level 2,alone,left down right
//     BEN,+---+---+/|( )  o |/+---+---+,hinted,left
import ./drawing { byte_order_mark, non_breaking_space }
import ./generate { LevelNumber }
import ./grid { Direction }
import ./score { Entry, Manner, Place, Player }

const heading = "Seed tray scorebook"

pub data Line { number: Size, entry: Entry }

pub data Book {
  has_heading: Bool = false,
  lines: List<Line> = [],
  // The numbers of the lines that couldn't be read.
  malformed: List<Size> = [],
}

// Returns none if it isn't a scorebook. A text with nothing but blank lines is an empty one.
pub fn parse(contents: [u8]) -> Book? {
  var book = Book {}, number: Size = 0
  for written in (contents.strip_prefix(byte_order_mark) else contents).split('\n') {
    number += 1
    spaced = written.replace(non_breaking_space, " ")
    line = spaced.trim()
    if line.is_empty() { continue }

    if not book.has_heading {
      if line != heading.bytes { return none }
      book.has_heading = true
    } else if parse_entry(line) is some(entry) {
      book.lines.push(Line { number, entry })
    } else {
      book.malformed.push(number)
    }
  }

  book
}

fn parse_entry(line: [u8]) -> Entry? {
  if not line.is_ascii() { return none }
  [name, place, manner, tilts] = (try line.utf8()).split(',').list() else return none
  Entry {
    player: try Player.named(name),
    place: try parse_place(place),
    manner: try Manner.from_name(manner),
    tilts: try parse_tilts(tilts),
  }
}

fn parse_place(field: Str) -> Place? {
  if field.split(' ').list() is ["set", set, "level", number] {
    return :numbered(try set.to_int(), try LevelNumber.of(try number.to_int()))
  }

  :challenge(drawing.parse(field.replace("/", "\n")) catch _ { return none })
}

fn parse_tilts(field: Str) -> List<Direction>? {
  var tilts = List<Direction>()
  for word in field.words() { tilts.push(try Direction.from_name(word)) }
  if tilts.is_empty() { none } else { tilts }
}

pub fn line_for(entry: Entry) -> Text {
  place = match entry.place {
    :numbered(set, number) => "set {set} level {number}"
    :challenge(level) => drawing.draw(level).trim_end().replace("\n", "/")
  }

  tilts = entry.tilts.map(direction => direction.name).join(" ")
  "{entry.player},{place},{entry.manner.name},{tilts}"
}

// Adds a line at the end, after the heading if the book has none yet.
pub fn with_line(contents: [u8], has_heading: Bool, line: Str) -> List<u8> {
  // Every line that was there is still there, whole, and has the same number.
  claim result.starts_with(contents)
  claim every at, kept in contents.parts('\n') {
    kept.is_empty() or result.parts('\n').get(at) == kept
  }

  // Somebody's editor may have left the last line open.
  is_open = not contents.is_empty() and not contents.ends_with("\n")
  concat([
    contents,
    if is_open { "\n" } else { "" },
    if has_heading { "" } else { "{heading}\n" },
    line,
    "\n",
  ])
}
