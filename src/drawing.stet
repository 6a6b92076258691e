// Levels as text, which is how they're saved and sent to friends.
//
//     +---+---+---+
//     | o : O     |     o and O are a small and a large seed.
//     +   +...+---+     ( ) and [ ] are a small and a large cup.
//     |(o) [ ] ( )|     | and --- are walls, and : and ... are slots.
//     +---+---+---+
part lemmas/drawing

import ./grid { Direction, Kind, Layer, Square }
import ./level { Level }
import ./tray { Divider, Length, Tray }

// Each square takes three characters, and the divider before it one more.
const square_width = 4

pub const byte_order_mark = "\u{feff}"
pub const non_breaking_space = "\u{a0}"

pub table Problem   | message: LogLine {
  strange_character | "this line has a strange character"
  bad_width         | "expected a rim such as +---+---+, from 1 to 8 squares wide"
  bad_height        | "expected 1 to 8 rows of squares, with a line above and below each"
  bad_length        | "this line isn't as long as the first"
  bad_corner        | "expected a + at each corner"
  bad_divider       | "expected a wall (| or ---), a slot (: or ...) or spaces between squares"
  bad_square        | "expected o, O or a space, between ( ), [ ] or spaces"
  broken_rim        | "the rim has to be a wall"
}

pub data ParseError { line_number: Int, problem: Problem }

table upright_symbol(divider: Divider) -> Str {
  :open => " "
  :slot => ":"
  :wall => "|"
}

table flat_symbol(divider: Divider) -> Str {
  :open => "   "
  :slot => "..."
  :wall => "---"
}

fn square_symbol(seed: Kind?, cup: Kind?) -> Text {
  claim result.bytes == [left_bracket(cup), seed_symbol(seed), right_bracket(cup)]

  inside = match seed {
    none => " "
    some(:small) => "o"
    some(:large) => "O"
  }

  match cup {
    none => " {inside} "
    some(:small) => "({inside})"
    some(:large) => "[{inside}]"
  }
}

pub fn draw(level: Level) -> Text {
  claim never panics
  claim result.bytes == drawing_of(level)

  var text = ""
  for row in 0..level.tray.height {
    invariant text.bytes == first_lines(level, 2 * row)

    var above = "", squares = ""
    for column in 0..level.tray.width {
      invariant above.bytes == line_of(level, 2 * row)[..square_width * column]
      invariant squares.bytes == line_of(level, 2 * row + 1)[..square_width * column]

      square = Square { row, column }
      proof one_square_more(level, square)
      above.add("+{flat_symbol(level.tray.divider(square, :up))}")
      squares.add(upright_symbol(level.tray.divider(square, :left)))
      squares.add(square_symbol(level.seeds.at(square), level.cups.at(square)))
    }

    proof one_row_more(level, row)
    text.add("{above}+\n{squares}|\n")
  }

  proof rims_are_walls(level, 2 * level.tray.height)
  text + rim(level.tray.width) + "\n"
}

fn rim(width: Length) -> Text {
  claim result.bytes == rim_of(width) by { cases width }

  "+---".repeat(width) + "+"
}

// A line of a drawing, without the spaces around it.
type Strip { line_number: Int, symbols: [u8] }

// Blank lines and the spaces around a line are ignored, since pasting often adds them.
pub fn parse(text: [u8]) -> Level {
  claim never panics
  claim terminates
  claim if succeeds { result.is_tidy() }
  claim every drawn: Level {
    if drawn.is_tidy() and is_pasted(text, drawing_of(drawn)) { succeeds and result == drawn }
  }

  strips = strips_in(as_ascii(text))
  prove every drawn: Level {
    if is_pasted(text, drawing_of(drawn)) { are_strips_of(strips, drawn) }
  } by {
    drawings_split(drawn, strips)
  }

  var level = Level { tray: bare_tray(strips), seeds: Layer.empty(), cups: Layer.empty() }
  squares = level.tray.squares()
  spec bare = level.tray
  for done, square in squares {
    invariant level.is_tidy() and are_one_size(level.tray, bare)
    invariant every drawn: Level {
      if are_strips_of(strips, drawn) {
        every i in 0..done { is_read(level, drawn, squares[i]) }
      }
    }

    read_square(edit level, square, strips)
  }

  prove every drawn: Level {
    if drawn.is_tidy() and are_strips_of(strips, drawn) { level == drawn }
  } by {
    all_is_read(level, drawn, squares)
  }

  level
}

// Whatever is drawn reads back exactly, unless it has something outside its rim.
pub proof fn a_level_reads_back(level: Level) {
  require level.is_tidy()
  claim parse(draw(level)) == level

  is_its_own_paste(drawing_of(level))
}

// Undoes what editors and chat apps do unseen. It doesn't guess at any other character.
fn as_ascii(text: [u8]) -> List<u8> {
  claim if text.is_ascii() { succeeds and result == text }
  claim every drawn: Level {
    if is_pasted(text, drawing_of(drawn)) { succeeds and result == drawing_of(drawn) }
  }

  plain = (text.strip_prefix(byte_order_mark) else text).replace(non_breaking_space, " ")
  prove every drawn: Level {
    if is_pasted(text, drawing_of(drawn)) { plain == drawing_of(drawn) and is_plain(plain) }
  } by {
    drawings_are_ascii(drawn, 2 * drawn.tray.height + 1)
    pasting_is_undone(text, drawing_of(drawn))
  }

  if plain.find_where(byte => byte >= 128) is some(at) {
    line_number = plain[..at].count(byte => byte == '\n') + 1
    fail ParseError { line_number, problem: :strange_character }
  }

  plain
}

fn strips_in(text: [u8]) -> List<Strip> {
  claim result.map(strip => strip.symbols) == filled_lines(text.parts('\n'))

  var strips = List<Strip>(), line_number = 0
  for line in text.split('\n') {
    line_number += 1
    if not line.trim().is_empty() { strips.push(Strip { line_number, symbols: line.trim() }) }
  }

  strips
}

// Checks the drawing's size, after which every square's symbols can be found by position.
fn bare_tray(strips: [Strip]) -> Tray {
  claim if succeeds { result.is_tidy() and have_size_of(strips, result) }
  claim every drawn: Level {
    if are_strips_of(strips, drawn) { succeeds and are_one_size(result, drawn.tray) }
  }

  top = strips.first() else fail ParseError { line_number: 1, problem: :bad_width }
  width = Length.of(top.symbols.size / square_width) else fail top.error(:bad_width)
  if top.symbols != rim(width).bytes { fail top.error(:bad_width) }
  for strip in strips {
    if strip.symbols.size != top.symbols.size { fail strip.error(:bad_length) }
  }

  bottom = strips[strips.size - 1]
  height = Length.of(strips.size / 2) else fail bottom.error(:bad_height)
  if strips.size % 2 == 0 { fail bottom.error(:bad_height) }
  Tray.new(width, height)
}

// Reads a square and what surrounds it, from the lines through and below it.
fn read_square(edit level: Level, square: Square, strips: [Strip]) {
  proved require level.is_tidy() and level.tray.has(square) and have_size_of(strips, level.tray)
  claim level.is_tidy() and are_one_size(level.tray, (old level).tray)
  claim every drawn: Level {
    if are_strips_of(strips, drawn) and are_one_size((old level).tray, drawn.tray) {
      succeeds and is_read(level, drawn, square) and every other: Square {
        not is_read(old level, drawn, other) or is_read(level, drawn, other)
      }
    }
  }

  (middle, below) = (strips[2 * square.row + 1], strips[2 * square.row + 2])
  left = square_width * square.column
  right = left + square_width
  prove every drawn: Level {
    if are_strips_of(strips, drawn) and drawn.tray.has(square) {
      shows(middle.symbols, below.symbols, drawn, square)
    }
  } by {
    squares_are_shown(drawn, square)
  }

  if below.symbols[left] != '+' or below.symbols[right] != '+' { fail below.error(:bad_corner) }
  read_divider(edit level.tray, square, :left, middle, left)
  read_divider(edit level.tray, square, :right, middle, right)
  read_divider(edit level.tray, square, :down, below, left + 1)

  (seed, cup) = read_contents(middle.symbols[left + 1..right]) else fail middle.error(:bad_square)
  level.seeds.set(square, seed)
  level.cups.set(square, cup)
}

// Returns a square's seed and its cup.
fn read_contents(symbols: [u8]) -> (Kind?, Kind?)? {
  claim every seed: Kind? {
    every cup: Kind? {
      if symbols == [left_bracket(cup), seed_symbol(seed), right_bracket(cup)] {
        result == (seed, cup)
      }
    }
  }

  contents: [Kind?; 3] = [none, :small, :large]
  for seed in contents {
    for cup in contents {
      if symbols == square_symbol(seed, cup).bytes { return (seed, cup) }
    }
  }

  none
}

fn read_divider(edit tray: Tray, square: Square, direction: Direction, strip: Strip, at: Size) {
  claim are_one_size(tray, old tray) and (tray.is_tidy() or not (old tray).is_tidy())
  claim every drawn: Tray {
    if are_one_size(old tray, drawn)
        and is_shown(drawn.divider(square, direction), direction, strip.symbols, at) {
      succeeds
        and tray.divider(square, direction) == drawn.divider(square, direction)
        and is_no_further(tray, old tray, drawn)
    }
  }

  divider = Divider.all.first_where(candidate => {
    symbol = if direction is :left | :right {
      upright_symbol(candidate)
    } else {
      flat_symbol(candidate)
    }

    strip.symbols[at..].starts_with(symbol)
  }) else fail strip.error(:bad_divider)

  if tray.neighbor(square, direction) is not none {
    tray.set_divider(square, direction, divider)
  } else if divider != :wall {
    fail strip.error(:broken_rim)
  }
}

fn Strip.error(self, problem: Problem) -> ParseError {
  ParseError { line_number: @line_number, problem }
}
