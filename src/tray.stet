// A tray's shape: its size, and the dividers between its squares.
import ./grid { Direction, Square, Squares, side }

pub type Length = Int where 1 <= it <= side

// What's between two squares. A slot lets small seeds through and holds large ones.
pub type Divider = open | slot | wall

// Each divider is stored once, by the square that's to its right or below it.
pub type Tray {
  pub readonly width: Length,
  pub readonly height: Length,
  left_of: Dividers,
  above: Dividers,
}

// The squares that have a wall on one side, and those that have a slot there.
pub data Dividers { walls: Squares, slots: Squares }

fn Dividers.at(self, square: Square) -> Divider {
  if square.is_in(@walls) { :wall } else if square.is_in(@slots) { :slot } else { :open }
}

fn Dividers.set(edit self, square: Square, divider: Divider) {
  mask = square.mask()
  @walls = if divider == :wall { @walls | mask } else { @walls & ~mask }
  @slots = if divider == :slot { @slots | mask } else { @slots & ~mask }
}

// Returns a tray with nothing inside its rim.
pub fn Tray.new(width: Length, height: Length) -> Tray {
  all_open = Dividers { walls: 0, slots: 0 }
  Tray { width, height, left_of: all_open, above: all_open }
}

pub fn Tray.has(self, square: Square) -> Bool { square.row < @height and square.column < @width }

// Returns the tray's squares in reading order.
pub fn Tray.squares(self) -> List<Square> { grid.squares.filter(square => @has(square)) }

// Returns none at the rim, and for a square that's outside the tray.
pub fn Tray.neighbor(self, square: Square, direction: Direction) -> Square? {
  next = try square.neighbor(direction)
  if @has(square) and @has(next) { next } else { none }
}

// Returns the divider on one side of a square. The rim is a wall.
pub fn Tray.divider(self, square: Square, direction: Direction) -> Divider {
  next = @neighbor(square, direction) else return :wall
  match direction {
    :left => @left_of.at(square)
    :right => @left_of.at(next)
    :up => @above.at(square)
    :down => @above.at(next)
  }
}

// Returns what `divider` would for every square at once.
pub fn Tray.dividers(self, direction: Direction) -> Dividers {
  claim every row in 0..side {
    every column in 0..side { result.agree_at(Square { row, column }, self, direction) }
  } by bits

  inside = grid.rectangle(@width, @height)
  has_neighbor = inside & grid.with_neighbor_in(inside, direction)
  (walls, slots) = match direction {
    :left => (@left_of.walls, @left_of.slots)
    :right => (@left_of.walls >> 1, @left_of.slots >> 1)
    :up => (@above.walls, @above.slots)
    :down => (@above.walls >> side, @above.slots >> side)
  }

  Dividers { walls: walls | ~has_neighbor, slots: slots & ~walls & has_neighbor }
}

pub spec fn Dividers.agree_at(self, square: Square, tray: Tray, direction: Direction) -> Bool {
  square.is_in(@walls) == (tray.divider(square, direction) == :wall)
    and square.is_in(@slots) == (tray.divider(square, direction) == :slot)
}

pub fn Tray.set_divider(edit self, square: Square, direction: Direction, divider: Divider) {
  next = @neighbor(square, direction) else panic("the rim can't be changed")
  match direction {
    :left => @left_of.set(square, divider)
    :right => @left_of.set(next, divider)
    :up => @above.set(square, divider)
    :down => @above.set(next, divider)
  }
}

// Keeps the dividers that are inside both the old rim and the new one.
pub fn Tray.resized(self, width: Length, height: Length) -> Tray {
  var tray = Tray.new(width, height)
  for square in tray.squares() {
    for direction in [Direction.right, :down] {
      if @neighbor(square, direction) is not none and tray.neighbor(square, direction) is not none {
        tray.set_divider(square, direction, @divider(square, direction))
      }
    }
  }

  tray
}

test "a divider is the same from both sides" {
  var tray = Tray.new(3, 3)
  middle = Square { row: 1, column: 1 }
  tray.set_divider(middle, :right, :slot)
  tray.set_divider(middle, :up, :wall)
  expect tray.divider(Square { row: 1, column: 2 }, :left) == :slot
  expect tray.divider(Square { row: 0, column: 1 }, :down) == :wall
  expect tray.divider(middle, :left) == :open and tray.divider(middle, :down) == :open
}

test "the rim is a wall" (width: Length, height: Length) {
  tray = Tray.new(width, height)
  expect tray.squares().size == width * height
  for square in tray.squares() {
    expect (tray.divider(square, :left) == :wall) == (square.column == 0)
    expect (tray.divider(square, :right) == :wall) == (square.column == width - 1)
    expect (tray.divider(square, :up) == :wall) == (square.row == 0)
    expect (tray.divider(square, :down) == :wall) == (square.row == height - 1)
  }
}

test "the dividers of every square agree with those of each" (tray: Tray, direction: Direction) {
  Dividers { walls, slots } = tray.dividers(direction)
  for square in grid.squares {
    expect square.is_in(walls) == (tray.divider(square, direction) == :wall)
    expect square.is_in(slots) == (tray.divider(square, direction) == :slot)
  }
}
