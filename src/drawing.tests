import random
import ./model

const sample = """
  +---+---+---+
  | o : O     |
  +   +...+---+
  |(O) [ ]|( )|
  +---+---+---+

  """

test "each symbol means what it should" {
  level = parse(sample)
  expect level.tray.width == 3 and level.tray.height == 2
  expect level.seeds.small == 0x00_01 and level.seeds.large == 0x01_02
  expect level.cups.small == 0x05_00 and level.cups.large == 0x02_00
  top_middle = Square { row: 0, column: 1 }
  expect Direction.all.map(side => level.tray.divider(top_middle, side))
    == [:slot, :open, :wall, :slot]
  expect level.tray.divider(Square { row: 1, column: 2 }, :left) == :wall
  expect draw(level) == sample
}

test "a level reads back exactly as it was drawn" (seed: u64) {
  var rng = random.new(seed)
  level = model.random_level(edit rng)
  expect parse(draw(level)) == level
}

test "indents, blank lines and Windows line endings are ignored" {
  expect parse("\n  " + sample.replace("\n", " \r\n\n  ")) == parse(sample)
}

fn problem_in(text: [u8]) -> (Int, Problem)? {
  _ = parse(text) catch e { return (e.line_number, e.problem) }
  none
}

test "a mistake is reported with its line" {
  expect problem_in("") == (1, :bad_width)
  expect problem_in("\nshopping list") == (2, :bad_width)
  expect problem_in("+---".repeat(9) + "+") == (1, :bad_width)
  expect problem_in("+---+") == (1, :bad_height)
  expect problem_in("+---+\n| o |") == (2, :bad_height)
  expect problem_in("+---+\n" + "| o |\n+---+\n".repeat(9)) == (19, :bad_height)
  expect problem_in("+---+\n| o  |\n+---+") == (2, :bad_length)
  expect problem_in("+---+\n| o |\n+----") == (3, :bad_corner)
  expect problem_in("+---+\n| o |\n+-.-+") == (3, :bad_divider)
  expect problem_in("+---+\n|(o]|\n+---+") == (2, :bad_square)
  expect problem_in("+---+\n| o :\n+---+") == (2, :broken_rim)
  expect problem_in("+---+\n| o |\n+   +") == (3, :broken_rim)
}

// Adds a byte order mark, or doesn't, and makes some of the spaces non-breaking.
fn pasted(text: Str, edit rng: random.Rng) -> Text {
  var result = if rng.chance(0.5) { "\u{feff}" } else { "" }
  share = rng.float()
  for char in text.chars {
    result.push_char(if char == ' ' and rng.chance(share) { '\u{a0}' } else { char })
  }

  result
}

test "a pasted level reads back exactly" (seed: u64) {
  var rng = random.new(seed)
  level = model.random_level(edit rng)
  expect parse(pasted(" \n  " + draw(level).replace("\n", " \r\n  "), edit rng)) == level
}

type Stranger = char(Char) | lone_byte(u8) | mark

test "the first line with a strange character is reported, whatever else is wrong" (
  before: List<u8>,
  stranger: Stranger,
  after: List<u8>,
  seed: u64,
) {
  var rng = random.new(seed)
  ascii = " " + sample[..rng.below(sample.size + 1)] + before.map(byte => byte % 128).utf8_lossy()
  strange = match stranger {
    :char(char) if Int(char) < 128 or char == '\u{a0}' => return
    :char(char) => concat(["{char}"])
    :lone_byte(byte) => concat([[byte | 0x80], " "])
    :mark => concat(["\u{feff}"])
  }

  expect problem_in(concat([pasted(ascii, edit rng), strange, after]))
    == (ascii.count("\n") + 1, :strange_character)
}

test "only one byte order mark is ignored" {
  expect problem_in("\u{feff}\u{feff}" + sample) == (1, :strange_character)
}

test "a damaged drawing is refused, or else read as it stands" (at: u8, byte: u8) {
  var damaged = copy sample.bytes
  damaged[at % damaged.size] = byte
  level = parse(damaged) catch _ { return }
  expect draw(level).bytes.trim() == damaged.trim()
}
