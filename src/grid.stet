// The 8 by 8 grid that every tray is cut from, and sets of its squares.

pub const side = 8

pub type Coordinate = Int where 0 <= it < side

// Rows count from the top, and columns from the left.
pub data Square { row: Coordinate, column: Coordinate }

// A set of squares, with a byte for each row. A square is bit 8 * row + column.
pub type Squares = u64

pub const left_column: Squares = 0x0101_0101_0101_0101
pub const right_column: Squares = 0x8080_8080_8080_8080

pub type Direction = left | right | up | down

// The size of a seed, or of the seeds that a cup is for.
pub type Kind = small | large

// Every square, in reading order.
pub const squares: List<Square> = List.filled_by(side * side, bit => square_at(bit))

fn square_at(bit: Int) -> Square { Square { row: bit / side, column: bit % side } }

pub fn Square.mask(self) -> Squares { u64(1) << (side * @row + @column) }

pub fn Square.is_in(self, set: Squares) -> Bool { set & @mask() != 0 }

// Returns the squares in a rectangle at the top left.
pub fn rectangle(width: Int, height: Int) -> Squares {
  require 1 <= width <= side, 1 <= height <= side

  (left_column * ((u64(1) << width) - 1)) >> (side * (side - height))
}

// Returns the squares whose neighbor in this direction is in the set.
pub fn with_neighbor_in(set: Squares, direction: Direction) -> Squares {
  match direction {
    :left => (set <<% 1) & ~left_column
    :right => (set >> 1) & ~right_column
    :up => set <<% side
    :down => set >> side
  }
}

// Returns none at the edge of the grid.
pub fn Square.neighbor(self, direction: Direction) -> Square? {
  match direction {
    :left => Square { ..self, column: try Coordinate.of(@column - 1) }
    :right => Square { ..self, column: try Coordinate.of(@column + 1) }
    :up => Square { ..self, row: try Coordinate.of(@row - 1) }
    :down => Square { ..self, row: try Coordinate.of(@row + 1) }
  }
}

// The squares that hold something small, and those that hold something large. A level has one
// layer of seeds and one of cups.
pub type Layer { pub readonly small: Squares, pub readonly large: Squares }
  // No square holds two things.
  claim @small & @large == 0

pub fn Layer.empty() -> Layer { Layer { small: 0, large: 0 } }

pub inline fn Layer.new(small: Squares, large: Squares) -> Layer {
  proved require small & large == 0

  Layer { small, large }
}

pub fn Layer.of_kind(self, kind: Kind) -> Squares {
  match kind {
    :small => @small
    :large => @large
  }
}

pub fn Layer.count(self, kind: Kind) -> Int { @of_kind(kind).count_ones() }

pub fn Layer.at(self, square: Square) -> Kind? {
  if square.is_in(@small) { :small } else if square.is_in(@large) { :large } else { none }
}

// Replaces whatever the square held.
pub fn Layer.set(edit self, square: Square, kind: Kind?) {
  claim every other: Square {
    @at(other) == if other == square { kind } else { (old self).at(other) }
  }

  mask = square.mask()
  @small = if kind == :small { @small | mask } else { @small & ~mask }
  @large = if kind == :large { @large | mask } else { @large & ~mask }
}

pub proof fn same_squares(a: Layer, b: Layer) {
  require every square: Square { a.at(square) == b.at(square) }
  claim a == b

  same_members(a.small, b.small)
  same_members(a.large, b.large)
}

pub proof fn same_members(a: Squares, b: Squares) {
  require every square: Square { square.is_in(a) == square.is_in(b) }
  claim a == b

  first = square_at((a ^ b).trailing_zeros() % 64)
  prove a == b or first.is_in(a) != first.is_in(b) by bits
}

test "setting a square changes that square alone" (layer: Layer, square: Square, kind: Kind?) {
  var changed = layer
  changed.set(square, kind)
  for other in squares {
    expect changed.at(other) == if other == square { kind } else { layer.at(other) }
  }
}

test "neighbors stop at the edge of the grid" {
  corner = Square { row: 0, column: 7 }
  expect corner.neighbor(:up) is none and corner.neighbor(:right) is none
  expect corner.neighbor(:left) == Square { row: 0, column: 6 }
  expect corner.neighbor(:down) == Square { row: 1, column: 7 }
}
