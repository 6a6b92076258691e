// A drawing, described a character at a time, and why reading it gives back its level.
part of drawing

spec fn drawing_of(level: Level) -> [u8] { first_lines(level, 2 * level.tray.height + 1) }

spec fn first_lines(level: Level, count: Int) -> [u8] {
  if count <= 0 {
    []
  } else {
    first_lines(level, count - 1) + line_of(level, count - 1) + ['\n']
  }
}

spec fn line_of(level: Level, y: Int) -> [u8] {
  opaque

  claim result.size == square_width * level.tray.width + 1
  claim every x in 0..result.size { result[x] == symbol_at(level, x, y) }

  range_list(0, square_width * level.tray.width + 1).map(x => symbol_at(level, x, y))
}

spec fn symbol_at(level: Level, x: Int, y: Int) -> u8 {
  opaque

  if y % 2 == 0 and x % square_width == 0 { return '+' }
  (row, column) = (y / 2, x / square_width)
  is_in_tray = 0 <= row < level.tray.height and 0 <= column < level.tray.width
  if not is_in_tray {
    return if y % 2 == 0 { '-' } else { '|' }
  }

  square = Square { row, column }
  if y % 2 == 0 { return divider_symbol(level.tray.divider(square, :up), :up) }
  match x % square_width {
    0 => divider_symbol(level.tray.divider(square, :left), :left)
    1 => left_bracket(level.cups.at(square))
    2 => seed_symbol(level.seeds.at(square))
    else => right_bracket(level.cups.at(square))
  }
}

spec fn divider_symbol(divider: Divider, side: Direction) -> u8 {
  match divider {
    :open => ' '
    :slot => if side is :left | :right { ':' } else { '.' }
    :wall => if side is :left | :right { '|' } else { '-' }
  }
}

spec fn seed_symbol(seed: Kind?) -> u8 {
  if seed == :small { 'o' } else if seed == :large { 'O' } else { ' ' }
}

spec fn left_bracket(cup: Kind?) -> u8 {
  if cup == :small { '(' } else if cup == :large { '[' } else { ' ' }
}

spec fn right_bracket(cup: Kind?) -> u8 {
  if cup == :small { ')' } else if cup == :large { ']' } else { ' ' }
}

spec fn rim_of(width: Length) -> [u8] {
  range_list(0, square_width * width + 1)
    .map(x => if x % square_width == 0 { u8('+') } else { '-' })
}

// The text is the original, perhaps after a byte order mark, with any of its spaces non-breaking.
spec fn is_pasted(text: [u8], original: [u8]) -> Bool {
  is_respaced(text, original)
    or (text.starts_with([0xef, 0xbb, 0xbf]) and is_respaced(text[3..], original))
}

spec fn is_respaced(text: [u8], original: [u8]) -> Bool {
  first = original.first() else return text.is_empty()
  (text.first() == first and is_respaced(text[1..], original[1..]))
    or (first == ' ' and text.starts_with([0xc2, 0xa0]) and is_respaced(text[2..], original[1..]))
}

// First, drawing.

proof fn rims_are_walls(level: Level, y: Int) {
  require y == 0 or y == 2 * level.tray.height
  claim line_of(level, y) == rim_of(level.tray.width)
}

proof fn one_square_more(level: Level, square: Square) {
  require level.tray.has(square)

  spec above = line_of(level, 2 * square.row)
  spec middle = line_of(level, 2 * square.row + 1)
  spec x = square_width * square.column
  spec cup = level.cups.at(square)
  claim above[..x + square_width]
    == above[..x] + ['+'] + flat_symbol(level.tray.divider(square, :up)).bytes
  claim middle[..x + square_width]
    == middle[..x]
      + upright_symbol(level.tray.divider(square, :left)).bytes
      + [left_bracket(cup), seed_symbol(level.seeds.at(square)), right_bracket(cup)]

  squares_are_drawn(level, square)
}

proof fn squares_are_drawn(level: Level, square: Square) {
  require level.tray.has(square)

  spec x = square_width * square.column
  spec y = 2 * square.row
  claim symbol_at(level, x, y) == '+'
  claim every at in x + 1..x + square_width {
    symbol_at(level, at, y) == divider_symbol(level.tray.divider(square, :up), :up)
  }

  claim symbol_at(level, x, y + 1) == divider_symbol(level.tray.divider(square, :left), :left)
  claim symbol_at(level, x + 1, y + 1) == left_bracket(level.cups.at(square))
  claim symbol_at(level, x + 2, y + 1) == seed_symbol(level.seeds.at(square))
  claim symbol_at(level, x + 3, y + 1) == right_bracket(level.cups.at(square))
}

proof fn one_row_more(level: Level, row: Int) {
  require row >= 0

  spec end = square_width * level.tray.width
  claim first_lines(level, 2 * row + 2)
    == first_lines(level, 2 * row)
      + line_of(level, 2 * row)[..end]
      + ['+', '\n']
      + line_of(level, 2 * row + 1)[..end]
      + ['|', '\n']
}

// Next, undoing what pasting did.

spec fn is_plain(text: [u8]) -> Bool {
  every byte in text { byte < 128 }
}

spec fn with_plain_spaces(text: [u8]) -> [u8] { text.replace(non_breaking_space.bytes, [' ']) }

proof fn drawings_are_ascii(level: Level, count: Int) {
  decreases count
  claim is_plain(first_lines(level, count))

  if count > 0 { drawings_are_ascii(level, count - 1) }
}

proof fn is_its_own_paste(text: [u8]) {
  decreases text.size
  claim is_respaced(text, text)

  if text.size > 0 { is_its_own_paste(text[1..]) }
}

proof fn pasting_is_undone(text: [u8], original: [u8]) {
  require is_pasted(text, original), is_plain(original)
  claim with_plain_spaces(text.strip_prefix(byte_order_mark.bytes) else text) == original

  respacing_is_undone(if is_respaced(text, original) { text } else { text[3..] }, original)
}

proof fn respacing_is_undone(text: [u8], original: [u8]) {
  require is_respaced(text, original), is_plain(original)
  decreases original.size
  claim with_plain_spaces(text) == original

  if original.size > 0 {
    if text[0] == original[0] {
      respacing_is_undone(text[1..], original[1..])
    } else {
      respacing_is_undone(text[2..], original[1..])
    }
  }
}

// Next, cutting a drawing into lines.

spec fn filled_lines(lines: [[u8]]) -> [[u8]] {
  last = lines.last() else return []
  before = filled_lines(lines[..lines.size - 1])
  if last.trim().is_empty() { before } else { before + [last.trim()] }
}

spec fn lines_of(level: Level, count: Int) -> [[u8]] {
  range_list(0, count).map(y => line_of(level, y))
}

spec fn are_strips_of(strips: [Strip], level: Level) -> Bool {
  strips.size == 2 * level.tray.height + 1
    and every y in 0..strips.size { strips[y].symbols == line_of(level, y) }
}

proof fn lines_are_bare(level: Level, y: Int) {
  require y >= 0

  spec line = line_of(level, y)
  claim not line.has('\n') and line.trim() == line

  prove every x in 0..line.size { line[x] != '\n' } by { unfold symbol_at(level, x, y) }
  prove line[0] is '+' | '|'
}

proof fn lines_split(level: Level, count: Int, rest: [u8]) {
  require count >= 0
  decreases count
  claim (first_lines(level, count) + rest).parts('\n') == lines_of(level, count) + rest.parts('\n')
  claim filled_lines(lines_of(level, count)) == lines_of(level, count)

  if count > 0 {
    line = line_of(level, count - 1)
    lines_are_bare(level, count - 1)
    lines_split(level, count - 1, line + ['\n'] + rest)
    prove lines_of(level, count) == lines_of(level, count - 1) + [line]
  }
}

proof fn drawings_split(level: Level, strips: [Strip]) {
  require strips.map(strip => strip.symbols) == filled_lines(drawing_of(level).parts('\n'))
  claim are_strips_of(strips, level)

  lines = lines_of(level, 2 * level.tray.height + 1)
  lines_split(level, lines.size, [])
}

// Last, reading each square.

spec fn are_one_size(a: Tray, b: Tray) -> Bool { a.width == b.width and a.height == b.height }

spec fn have_size_of(strips: [Strip], tray: Tray) -> Bool {
  strips.size == 2 * tray.height + 1
    and every strip in strips { strip.symbols.size == square_width * tray.width + 1 }
}

spec fn is_shown(divider: Divider, side: Direction, line: [u8], at: Int) -> Bool {
  size = if side is :left | :right { 1 } else { 3 }
  0 <= at <= line.size - size
    and every x in at..at + size { line[x] == divider_symbol(divider, side) }
}

spec fn shows(middle: [u8], below: [u8], level: Level, square: Square) -> Bool {
  (left, cup) = (square_width * square.column, level.cups.at(square))
  right = left + square_width
  below.get(left) == '+'
    and below.get(right) == '+'
    and is_shown(level.tray.divider(square, :left), :left, middle, left)
    and is_shown(level.tray.divider(square, :right), :right, middle, right)
    and is_shown(level.tray.divider(square, :down), :down, below, left + 1)
    and middle[left + 1..right]
      == [left_bracket(cup), seed_symbol(level.seeds.at(square)), right_bracket(cup)]
}

proof fn squares_are_shown(level: Level, square: Square) {
  require level.tray.has(square)
  claim shows(line_of(level, 2 * square.row + 1), line_of(level, 2 * square.row + 2), level, square)

  (x, y) = (square_width * square.column, 2 * square.row)
  prove every at in x + 1..x + square_width {
    symbol_at(level, at, y + 2) == divider_symbol(level.tray.divider(square, :down), :down)
  }
}

// Each divider that matched the drawn tray's still does.
spec fn is_no_further(now: Tray, before: Tray, drawn: Tray) -> Bool {
  every square: Square {
    every way: Direction {
      before.divider(square, way) != drawn.divider(square, way)
        or now.divider(square, way) == drawn.divider(square, way)
    }
  }
}

spec fn is_read(level: Level, drawn: Level, square: Square) -> Bool {
  tray.look_alike(level.tray, drawn.tray, square)
    and level.seeds.at(square) == drawn.seeds.at(square)
    and level.cups.at(square) == drawn.cups.at(square)
}

proof fn all_is_read(level: Level, drawn: Level, squares: [Square]) {
  require level.is_tidy(), drawn.is_tidy(), are_one_size(level.tray, drawn.tray)
  require every square: Square { squares.has(square) == level.tray.has(square) }
  require every i in 0..squares.size { is_read(level, drawn, squares[i]) }
  claim level == drawn

  prove every square: Square { is_read(level, drawn, square) }

  tray.same_dividers(level.tray, drawn.tray)
  grid.same_squares(level.seeds, drawn.seeds)
  grid.same_squares(level.cups, drawn.cups)
}
