// A tray's shape: its size, and the dividers between its squares.
import ./grid { Direction, Square, Squares, side }

pub type Length = Int where 1 <= it <= side

// What's between two squares. A slot lets small seeds through and holds large ones.
pub type Divider = open | slot | wall

// Each divider is stored once, by the square that's to its right or below it.
pub type Tray {
  pub readonly width: Length,
  pub readonly height: Length,
  left_of: Dividers,
  above: Dividers,
}

// The squares that have a wall on one side, and those that have a slot there.
pub data Dividers { walls: Squares, slots: Squares }

fn Dividers.at(self, square: Square) -> Divider {
  if square.is_in(@walls) { :wall } else if square.is_in(@slots) { :slot } else { :open }
}

fn Dividers.set(edit self, square: Square, divider: Divider) {
  claim every other: Square {
    @at(other) == if other == square { divider } else { (old self).at(other) }
  }

  claim every set: Squares {
    if (old self).are_within(set) and square.is_in(set) { @are_within(set) }
  }

  mask = square.mask()
  @walls = if divider == :wall { @walls | mask } else { @walls & ~mask }
  @slots = if divider == :slot { @slots | mask } else { @slots & ~mask }
}

// Returns a tray with nothing inside its rim.
pub fn Tray.new(width: Length, height: Length) -> Tray {
  claim result.width == width and result.height == height and result.is_tidy()

  all_open = Dividers { walls: 0, slots: 0 }
  Tray { width, height, left_of: all_open, above: all_open }
}

pub fn Tray.has(self, square: Square) -> Bool { square.row < @height and square.column < @width }

// Returns the tray's squares in reading order.
pub fn Tray.squares(self) -> List<Square> {
  claim every square: Square { result.has(square) == @has(square) }

  prove every square: Square { grid.squares[side * square.row + square.column] == square }
  grid.squares.filter(square => @has(square))
}

// Returns none at the rim, and for a square that's outside the tray.
pub fn Tray.neighbor(self, square: Square, direction: Direction) -> Square? {
  next = try square.neighbor(direction)
  if @has(square) and @has(next) { next } else { none }
}

// Returns the divider on one side of a square. The rim is a wall.
pub fn Tray.divider(self, square: Square, direction: Direction) -> Divider {
  next = @neighbor(square, direction) else return :wall
  match direction {
    :left => @left_of.at(square)
    :right => @left_of.at(next)
    :up => @above.at(square)
    :down => @above.at(next)
  }
}

// Returns what `divider` would for every square at once.
pub fn Tray.dividers(self, direction: Direction) -> Dividers {
  claim every row in 0..side {
    every column in 0..side { result.agree_at(Square { row, column }, self, direction) }
  } by bits

  inside = grid.rectangle(@width, @height)
  has_neighbor = inside & grid.with_neighbor_in(inside, direction)
  (walls, slots) = match direction {
    :left => (@left_of.walls, @left_of.slots)
    :right => (@left_of.walls >> 1, @left_of.slots >> 1)
    :up => (@above.walls, @above.slots)
    :down => (@above.walls >> side, @above.slots >> side)
  }

  Dividers { walls: walls | ~has_neighbor, slots: slots & ~walls & has_neighbor }
}

pub spec fn Dividers.agree_at(self, square: Square, tray: Tray, direction: Direction) -> Bool {
  square.is_in(@walls) == (tray.divider(square, direction) == :wall)
    and square.is_in(@slots) == (tray.divider(square, direction) == :slot)
}

pub fn Tray.set_divider(edit self, square: Square, direction: Direction, divider: Divider) {
  claim @width == old @width and @height == old @height
  claim if (old self).is_tidy() { @is_tidy() }

  // It's the same from both sides, and no other divider changes.
  claim every other: Square {
    every way: Direction {
      @divider(other, way)
        == if is_same_side(square, direction, other, way) {
          divider
        } else {
          (old self).divider(other, way)
        }
    }
  }

  next = @neighbor(square, direction) else panic("the rim can't be changed")
  proof {
    where_dividers_go(@width, @height, square)
    where_dividers_go(@width, @height, next)
  }

  match direction {
    :left => @left_of.set(square, divider)
    :right => @left_of.set(next, divider)
    :up => @above.set(square, divider)
    :down => @above.set(next, divider)
  }
}

// Says whether these are the same side of one square, or the sides where two squares touch.
pub spec fn is_same_side(
  square: Square,
  direction: Direction,
  other: Square,
  way: Direction,
) -> Bool {
  (other == square and way == direction)
    or (square.neighbor(direction) == other and other.neighbor(way) == square)
}

// It stores nothing but what `divider` shows.
pub spec fn Tray.is_tidy(self) -> Bool {
  inside = grid.rectangle(@width, @height)
  @left_of.are_within(inside & ~grid.left_column) and @above.are_within(inside & ~0xff)
}

spec fn Dividers.are_within(self, set: Squares) -> Bool {
  @walls & @slots == 0 and (@walls | @slots) & ~set == 0
}

proof fn where_dividers_go(width: Length, height: Length, square: Square) {
  require square.row < height, square.column < width

  spec inside = grid.rectangle(width, height)
  claim square.column == 0 or square.is_in(inside & ~grid.left_column) by bits
  claim square.row == 0 or square.is_in(inside & ~0xff) by bits
}

pub proof fn same_dividers(a: Tray, b: Tray) {
  require a.is_tidy(), b.is_tidy(), a.width == b.width, a.height == b.height
  require every square: Square { look_alike(a, b, square) }
  claim a == b

  same_sides(a, b, :right)
  same_sides(a, b, :down)
  prove if a.dividers(:right) == b.dividers(:right) { a.left_of == b.left_of } by bits
  prove if a.dividers(:down) == b.dividers(:down) { a.above == b.above } by bits
}

proof fn same_sides(a: Tray, b: Tray, way: Direction) {
  require every square: Square { a.divider(square, way) == b.divider(square, way) }
  claim a.dividers(way) == b.dividers(way)

  grid.same_members(a.dividers(way).walls, b.dividers(way).walls)
  grid.same_members(a.dividers(way).slots, b.dividers(way).slots)
}

pub spec fn look_alike(a: Tray, b: Tray, square: Square) -> Bool {
  a.divider(square, :right) == b.divider(square, :right)
    and a.divider(square, :down) == b.divider(square, :down)
}

// Keeps the dividers that are inside both the old rim and the new one.
pub fn Tray.resized(self, width: Length, height: Length) -> Tray {
  claim result.width == width and result.height == height and result.is_tidy()

  var tray = Tray.new(width, height)
  for square in tray.squares() {
    for direction in [Direction.right, :down] {
      if @neighbor(square, direction) is not none and tray.neighbor(square, direction) is not none {
        tray.set_divider(square, direction, @divider(square, direction))
      }
    }
  }

  tray
}

test "a divider is the same from both sides" {
  var tray = Tray.new(3, 3)
  middle = Square { row: 1, column: 1 }
  tray.set_divider(middle, :right, :slot)
  tray.set_divider(middle, :up, :wall)
  expect tray.divider(Square { row: 1, column: 2 }, :left) == :slot
  expect tray.divider(Square { row: 0, column: 1 }, :down) == :wall
  expect tray.divider(middle, :left) == :open and tray.divider(middle, :down) == :open
}

test "the rim is a wall" (width: Length, height: Length) {
  tray = Tray.new(width, height)
  expect tray.squares().size == width * height
  for square in tray.squares() {
    expect (tray.divider(square, :left) == :wall) == (square.column == 0)
    expect (tray.divider(square, :right) == :wall) == (square.column == width - 1)
    expect (tray.divider(square, :up) == :wall) == (square.row == 0)
    expect (tray.divider(square, :down) == :wall) == (square.row == height - 1)
  }
}

test "the dividers of every square agree with those of each" (tray: Tray, direction: Direction) {
  Dividers { walls, slots } = tray.dividers(direction)
  for square in grid.squares {
    expect square.is_in(walls) == (tray.divider(square, direction) == :wall)
    expect square.is_in(slots) == (tray.divider(square, direction) == :slot)
  }
}
