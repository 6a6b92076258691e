import random
import ./model

const sample = """
  +---+---+---+
  | o : O     |
  +   +...+---+
  |(O) [ ]|( )|
  +---+---+---+

  """

test "each symbol means what it should" {
  level = parse(sample)
  expect level.tray.width == 3 and level.tray.height == 2
  expect level.seeds.small == 0x00_01 and level.seeds.large == 0x01_02
  expect level.cups.small == 0x05_00 and level.cups.large == 0x02_00
  top_middle = Square { row: 0, column: 1 }
  expect Direction.all.map(side => level.tray.divider(top_middle, side))
    == [:slot, :open, :wall, :slot]
  expect level.tray.divider(Square { row: 1, column: 2 }, :left) == :wall
  expect draw(level) == sample
}

test "a level reads back exactly as it was drawn" (seed: u64) {
  var rng = random.new(seed)
  level = model.random_level(edit rng)
  expect parse(draw(level)) == level
}

test "indents, blank lines and Windows line endings are ignored" {
  expect parse("\n  " + sample.replace("\n", " \r\n\n  ")) == parse(sample)
}

fn problem_in(text: Str) -> (Int, Problem)? {
  _ = parse(text) catch e { return (e.line_number, e.problem) }
  none
}

test "a mistake is reported with its line" {
  expect problem_in("") == (1, :bad_width)
  expect problem_in("\nshopping list") == (2, :bad_width)
  expect problem_in("+---".repeat(9) + "+") == (1, :bad_width)
  expect problem_in("+---+") == (1, :bad_height)
  expect problem_in("+---+\n| o |") == (2, :bad_height)
  expect problem_in("+---+\n" + "| o |\n+---+\n".repeat(9)) == (19, :bad_height)
  expect problem_in("+---+\n| o  |\n+---+") == (2, :bad_length)
  expect problem_in("+---+\n| o |\n+----") == (3, :bad_corner)
  expect problem_in("+---+\n| o |\n+-.-+") == (3, :bad_divider)
  expect problem_in("+---+\n|(o]|\n+---+") == (2, :bad_square)
  expect problem_in("+---+\n| o :\n+---+") == (2, :broken_rim)
  expect problem_in("+---+\n| o |\n+   +") == (3, :broken_rim)
}

test "a damaged drawing is refused, or else read as it stands" (at: u8, byte: u8) {
  var damaged = copy sample.bytes
  damaged[at % damaged.size] = byte
  level = parse(damaged) catch _ { return }
  expect draw(level).bytes.trim() == damaged.trim()
}
