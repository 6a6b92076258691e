// Paints a level on the terminal. Every part has its own shape, so it's playable without color.
import extra/tui { Color, Frame, Style }
import ./grid { Direction, Kind, Square }
import ./level { Level }
import ./tray { Divider, Tray }

// The terminal's cells that a square takes, with the dividers on its left and top.
table Scale | columns: Size | rows: Size {
  roomy     | 8             | 4
  compact   | 6             | 2
}

const floor = Color.numbered(235)
const filled_cup = Color.numbered(22)
const highlight = Color.numbered(25)

table seed_color(kind: Kind) -> Color {
  :small => :numbered(226)
  :large => :numbered(213)
}

table cup_color(kind: Kind) -> Color {
  :small => :numbered(94)
  :large => :numbered(54)
}

// The lines are three rows of a roomy square. A compact square has just the middle one.
table seed_art(kind: Kind, scale: Scale) -> [Str; 3] {
  :small | :roomy   => ["     ", "  ●  ", "     "]
  :large | :roomy   => [" ▄▄▄ ", "█████", " ▀▀▀ "]
  :small | :compact => ["", " ● ", ""]
  :large | :compact => ["", "▐█▌", ""]
}

table cup_sides(kind: Kind) -> (Str, Str) {
  :small => ("(", ")")
  :large => ("[", "]")
}

data Stroke { upright: Str, flat: Str, color: Color }

table stroke(divider: Divider) -> Stroke {
  :open => Stroke { upright: " ", flat: " ", color: :usual }
  :slot => Stroke { upright: "┆", flat: "╌", color: :numbered(87) }
  :wall => Stroke { upright: "┃", flat: "━", color: :numbered(180) }
}

// A corner's shape, indexed by a bit for each wall that meets there: left, right, up and down.
const joints: [Str; 16] = [
  "·", "╸", "╺", "━", "╹", "┛", "┗", "┻", "╻", "┓", "┏", "┳", "┃", "┫", "┣", "╋",
]

// Centers the level in the frame, as large as will fit.
pub fn paint(edit frame: Frame, level: Level, cursor: Square? = none) {
  scale = Scale.all.first_where(each => {
    (columns, rows) = extent(level.tray, each)
    columns <= frame.columns and rows <= frame.rows
  }) else return frame.put(0, 0, "Make the window bigger.", Style { bold: true })

  (columns, rows) = extent(level.tray, scale)
  var picture = Frame.new((columns, rows))
  for square in level.tray.squares() {
    paint_square(edit picture, level, square, scale, square == cursor)
    paint_dividers(edit picture, level.tray, square, scale)
  }

  paint_corners(edit picture, level.tray, scale)
  if cursor is some(square) { paint_cursor(edit picture, square, scale) }
  frame.put_frame((frame.columns - columns) / 2, (frame.rows - rows) / 2, picture)
}

fn extent(tray: Tray, scale: Scale) -> (Size, Size) {
  (tray.width * scale.columns + 1, tray.height * scale.rows + 1)
}

fn paint_square(edit frame: Frame, level: Level, square: Square, scale: Scale, has_cursor: Bool) {
  (seed, cup) = (level.seeds.at(square), level.cups.at(square))
  background = match cup {
    _ if has_cursor => highlight
    none => floor
    some(_) if seed == cup => filled_cup
    some(kind) => cup_color(kind)
  }

  (left, top) = (square.column * scale.columns + 1, square.row * scale.rows + 1)
  middle = top + scale.rows / 2 - 1
  for row in top..top + scale.rows - 1 {
    frame.put(left, row, " ".repeat(scale.columns - 1), Style { background })
  }

  if seed is some(kind) {
    for i, line in seed_art(kind, scale) {
      frame.put(left + 1, middle - 1 + i, line, Style { color: seed_color(kind), background })
    }
  }

  if cup is some(kind) {
    style = Style { color: seed_color(kind), background, bold: true }
    frame.put(left, middle, cup_sides(kind).0, style)
    frame.put(left + scale.columns - 2, middle, cup_sides(kind).1, style)
  }
}

fn paint_dividers(edit frame: Frame, tray: Tray, square: Square, scale: Scale) {
  (left, top) = (square.column * scale.columns, square.row * scale.rows)
  rows = List.filled_by(scale.rows - 1, i => top + 1 + i)
  for direction in Direction.all {
    line = stroke(tray.divider(square, direction))
    style = Style { color: line.color, background: floor }
    match direction {
      :left => for row in rows { frame.put(left, row, line.upright, style) }
      :right => for row in rows { frame.put(left + scale.columns, row, line.upright, style) }
      :up => frame.put(left + 1, top, line.flat.repeat(scale.columns - 1), style)
      :down => frame.put(left + 1, top + scale.rows, line.flat.repeat(scale.columns - 1), style)
    }
  }
}

fn paint_corners(edit frame: Frame, tray: Tray, scale: Scale) {
  var walls = [[0; grid.side + 1]; grid.side + 1]
  for square in tray.squares() {
    for direction in Direction.all {
      if tray.divider(square, direction) != :wall { continue }
      row = square.row + Int(direction is :down)
      column = square.column + Int(direction is :right)
      if direction is :up | :down {
        walls[row][column] |= arm(:right)
        walls[row][column + 1] |= arm(:left)
      } else {
        walls[row][column] |= arm(:down)
        walls[row + 1][column] |= arm(:up)
      }
    }
  }

  for row in 0..=tray.height {
    for column in 0..=tray.width {
      arms = walls[row][column]
      color = if arms == 0 { Color.numbered(243) } else { stroke(:wall).color }
      frame.put(column * scale.columns, row * scale.rows, joints[arms], Style {
        color,
        background: floor,
      })
    }
  }
}

fn arm(direction: Direction) -> Int { 1 << Int(direction) }

fn paint_cursor(edit frame: Frame, square: Square, scale: Scale) {
  style = Style { color: :white, background: highlight, bold: true }
  for row in square.row..=square.row + 1 {
    for column in square.column..=square.column + 1 {
      frame.put(column * scale.columns, row * scale.rows, "◆", style)
    }
  }
}

pub const legend_rows = 4

pub fn paint_legend(edit frame: Frame) {
  for row, kind in Kind.all {
    style = Style { color: seed_color(kind), background: floor }
    (left, right) = cup_sides(kind)
    frame.put(0, row, seed_art(kind, :compact)[1], style)
    frame.put(4, row, "goes in", Style {})
    frame.put(12, row, "{left}   {right}", Style { ..style, background: cup_color(kind) })
  }

  for i, (line, meaning) in [(stroke(:slot), "slot: only ● fits"), (stroke(:wall), "wall")] {
    frame.put(0, 2 + i, line.flat.repeat(3), Style { color: line.color, background: floor })
    frame.put(4, 2 + i, meaning, Style {})
  }
}
