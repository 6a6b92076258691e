// Levels as text, which is how they're saved and sent to friends.
//
//     +---+---+---+
//     | o : O     |     o and O are a small and a large seed.
//     +   +...+---+     ( ) and [ ] are a small and a large cup.
//     |(o) [ ] ( )|     | and --- are walls, and : and ... are slots.
//     +---+---+---+
import ./grid { Direction, Kind, Layer, Square }
import ./level { Level }
import ./tray { Divider, Length, Tray }

// Each square takes three characters, and the divider before it one more.
const square_width = 4

pub table Problem | message: LogLine {
  bad_width       | "expected a rim such as +---+---+, from 1 to 8 squares wide"
  bad_height      | "expected 1 to 8 rows of squares, with a line above and below each"
  bad_length      | "this line isn't as long as the first"
  bad_corner      | "expected a + at each corner"
  bad_divider     | "expected a wall (| or ---), a slot (: or ...) or spaces between squares"
  bad_square      | "expected o, O or a space, between ( ), [ ] or spaces"
  broken_rim      | "the rim has to be a wall"
}

pub data ParseError { line_number: Int, problem: Problem }

table upright_symbol(divider: Divider) -> Str {
  :open => " "
  :slot => ":"
  :wall => "|"
}

table flat_symbol(divider: Divider) -> Str {
  :open => "   "
  :slot => "..."
  :wall => "---"
}

fn square_symbol(seed: Kind?, cup: Kind?) -> Text {
  inside = match seed {
    none => " "
    some(:small) => "o"
    some(:large) => "O"
  }

  match cup {
    none => " {inside} "
    some(:small) => "({inside})"
    some(:large) => "[{inside}]"
  }
}

pub fn draw(level: Level) -> Text {
  var text = ""
  for row in 0..level.tray.height {
    var above = "", squares = ""
    for column in 0..level.tray.width {
      square = Square { row, column }
      above.add("+{flat_symbol(level.tray.divider(square, :up))}")
      squares.add(upright_symbol(level.tray.divider(square, :left)))
      squares.add(square_symbol(level.seeds.at(square), level.cups.at(square)))
    }

    text.add("{above}+\n{squares}|\n")
  }

  text + rim(level.tray.width) + "\n"
}

fn rim(width: Length) -> Text { "+---".repeat(width) + "+" }

// A line of a drawing, without the spaces around it.
type Strip { line_number: Int, symbols: [u8] }

// Blank lines and the spaces around a line are ignored, since pasting often adds them.
pub fn parse(text: [u8]) -> Level {
  var strips = List<Strip>(), line_number = 0
  for line in text.split('\n') {
    line_number += 1
    if not line.trim().is_empty() { strips.push(Strip { line_number, symbols: line.trim() }) }
  }

  var level = Level { tray: bare_tray(strips), seeds: Layer.empty(), cups: Layer.empty() }
  for square in level.tray.squares() {
    read_square(edit level, square, strips[2 * square.row..2 * square.row + 3])
  }

  level
}

// Checks the drawing's size, after which every square's symbols can be found by position.
fn bare_tray(strips: [Strip]) -> Tray {
  top = strips.first() else fail ParseError { line_number: 1, problem: :bad_width }
  width = Length.of(top.symbols.size / square_width) else fail top.error(:bad_width)
  if top.symbols != rim(width).bytes { fail top.error(:bad_width) }
  for strip in strips {
    if strip.symbols.size != top.symbols.size { fail strip.error(:bad_length) }
  }

  bottom = strips[strips.size - 1]
  height = Length.of(strips.size / 2) else fail bottom.error(:bad_height)
  if strips.size % 2 == 0 { fail bottom.error(:bad_height) }
  Tray.new(width, height)
}

// Reads a square and what surrounds it, from the lines above, through and below it.
fn read_square(edit level: Level, square: Square, strips: [Strip]) {
  require strips.size == 3

  (middle, below) = (strips[1], strips[2])
  left = square_width * square.column
  right = left + square_width
  if below.symbols[left] != '+' or below.symbols[right] != '+' { fail below.error(:bad_corner) }
  read_divider(edit level.tray, square, :left, middle, left)
  read_divider(edit level.tray, square, :right, middle, right)
  read_divider(edit level.tray, square, :down, below, left + 1)

  contents: [Kind?; 3] = [none, :small, :large]
  for seed in contents {
    for cup in contents {
      if middle.symbols[left + 1..right] == square_symbol(seed, cup).bytes {
        level.seeds.set(square, seed)
        level.cups.set(square, cup)
        return
      }
    }
  }

  fail middle.error(:bad_square)
}

fn read_divider(edit tray: Tray, square: Square, direction: Direction, strip: Strip, at: Size) {
  divider = Divider.all.first_where(candidate => {
    symbol = if direction is :left | :right {
      upright_symbol(candidate)
    } else {
      flat_symbol(candidate)
    }

    strip.symbols[at..].starts_with(symbol)
  }) else fail strip.error(:bad_divider)

  if tray.neighbor(square, direction) is not none {
    tray.set_divider(square, direction, divider)
  } else if divider != :wall {
    fail strip.error(:broken_rim)
  }
}

fn Strip.error(self, problem: Problem) -> ParseError {
  ParseError { line_number: @line_number, problem }
}
