import random
import ./model
import ./samples { player }

const ann = "ANN,set 1 level 2,alone,left down right"

fn lines_in(contents: [u8]) -> List<(Size, Text)>? {
  (try parse(contents)).lines.map(line => (line.number, line_for(line.entry)))
}

test "a book may have a mark, non-breaking spaces, Windows line ends and blank lines" {
  plain = "\r\n {heading} \r\n\r\n  {ann.lower_ascii()} \r\n"
  contents = "\u{feff}" + plain.replace(" ", each(" ", "\u{a0}"))
  expect lines_in(contents) == [(4, ann)] and parse(contents)?.malformed == []
}

test "a file with nothing in it is an empty book, and any other needs the heading" {
  expect parse(each("", "\u{feff}", "\r\n \u{a0}\n")) == Book {}
  expect parse(heading) == Book { has_heading: true }
  expect parse(
    each(ann, "seed tray scorebook", "{heading}s", "x\n{heading}", "\n\u{feff}{heading}")
  ) is none
}

test "a malformed line is noted, and doesn't spoil the next" {
  line = each(
    heading,
    "CAT,set 1 level 3,al",
    "{ann},",
    "{ann} sideways",
    "ANN,set 1 level 2,alone,",
    "ANN,set 1 level 2,quickly,left",
    "ANN,set 1 level 0,alone,left",
    "ANN,set 1 level 99999999999999999999,alone,left",
    "ANN,level 2,alone,left",
    "ANN,,alone,left",
    "ANN,+---+---+/|( )  o |,alone,left",
    "ANN,\u{feff}+---+---+/|( )  o |/+---+---+,alone,left",
    "ZOË,set 1 level 2,alone,left",
    ",set 1 level 2,alone,left",
  )

  contents = concat([heading, "\n", line, "\n", [0xff], "\n", ann])
  expect lines_in(contents) == [(4, ann)] and parse(contents)?.malformed == [2, 3]
}

test "a challenge is written as its drawing, whatever its indent" {
  expect lines_in("{heading}\nBEN,  +---+---+/  |( )  o |/  +---+---+,hinted,left")
    == [(2, "BEN,+---+---+/|( )  o |/+---+---+,hinted,left")]
}

test "any entry reads back" (seed: u64, set: Int, number: LevelNumber, manner: Manner) {
  var rng = random.new(seed)
  entry = Entry {
    player: player("p{rng.below(1000)}"),
    place: each(Place.numbered(set, number), :challenge(model.random_level(edit rng))),
    manner,
    tilts: List.filled_by(rng.between(1, 9), _ => Direction.all[rng.below(4)]),
  }

  expect parse("{heading}\n{line_for(entry)}\n")?.lines == [Line { number: 2, entry }]
}

test "whatever follows the heading, it's still a book" (rest: List<u8>) {
  expect parse(concat([heading, "\n", rest])) is not none
}

test "a line that's added is read, however the book ended" (rest: List<u8>) {
  start = each("", "\u{feff}", " \r", heading, "{heading}\r\n{ann}")
  contents = if start.contains(heading) { concat([start, "\n", rest]) } else { copy start.bytes }
  before = parse(contents) else panic("it's a book")
  after = parse(with_line(contents, before.has_heading, ann)) else panic("it's still a book")
  expect after.lines.starts_with(before.lines) and after.malformed == before.malformed
  expect after.lines[before.lines.size..].map(line => line_for(line.entry)) == [ann]
}

test "a rename leaves the rest of a line alone, even where it has the same letters" {
  name = each("o", "set", "1", "alone", "left", "Seed")
  lines = [",set 1 level 1,alone,left up", ",+---+---+/|( )  o |/+---+---+,alone,left"]
  before = "{heading}\n" + lines.map(rest => name + rest).join("\n")
  after = "{heading}\n" + lines.map(rest => "BEN" + rest).join("\n")
  expect renamed(before, player(name), player("Ben")) == after.bytes
}

// These begin and end with one another, and are as short and as long as a name can be.
const names = ["b", "Bn", "BNE", "nE", "7", "bneBNEbneBNEbne7"]

const blanks = ["", "", " ", "\t", "\u{a0}", " \u{a0}\r", "\r"]

// What may follow a name, and whether that makes an entry.
const endings = [
  (",set 1 level 1,alone,left up", true),
  (",set\u{a0}+02 level 007,hinted,  left\u{a0} left", true),
  (",  +---+---+/ |( )  o |/+---+---+,alone,right", true),
  (" ,set 1 level 1,alone,left up", false),
  (",set 1 level 1,alone,", false),
  (",set 1 level 1,alone,left up,", false),
  (",set 1 level 1,alone,left…", false),
  (" was here", false),
]

// The two texts are written side by side, so the expected one owes nothing to the parser.
test "a rename changes just the name on that player's lines" (seed: u64, scribble: List<u8>) {
  var rng = random.new(seed)
  (from, to) = (player(names[rng.below(names.size)]), player(names[rng.below(names.size)]))
  start = concat([each("", "\u{feff}", "\u{feff}\r\n "), heading, "\n", scribble])
  var before = copy start, after = copy start
  for _ in 0..rng.below(12) {
    (indent, tail) = (blanks[rng.below(blanks.size)], blanks[rng.below(blanks.size)])
    name = names[rng.below(names.size)]
    (ending, is_entry) = endings[rng.below(endings.size)]
    new_name = if is_entry and name.upper_ascii() == from.name { to.name } else { name }
    blank_line = if rng.chance(0.2) { "\n{tail}" } else { "" }
    before.extend("\n{indent}{name}{ending}{tail}{blank_line}")
    after.extend("\n{indent}{new_name}{ending}{tail}{blank_line}")
  }

  expect renamed(before, from, to) == after
}
