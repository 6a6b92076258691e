// The fast tilt. It packs the seeds of all eight rows toward one end at once, with shifts and
// masks. To tilt up or down, it transposes the tray so that the columns become rows. There are no
// branches, so a vector holds a tray in each lane.
import ./grid { Direction, Layer, Squares, side }
import ./tray { Divider, Tray }

const left_column: Squares = 0x0101_0101_0101_0101
const right_column: Squares = 0x8080_8080_8080_8080

// A tray that's tipped in one direction, with the squares that have a wall or a slot on that side.
pub data Slope { direction: Direction, walls: Squares, slots: Squares }

pub fn Slope.new(tray: Tray, direction: Direction) -> Slope {
  Slope {
    direction,
    walls: squares_behind(:wall, tray, direction),
    slots: squares_behind(:slot, tray, direction),
  }
}

fn squares_behind(divider: Divider, tray: Tray, direction: Direction) -> Squares {
  var found: Squares = 0
  for square in grid.squares {
    if tray.divider(square, direction) == divider { found |= square.mask() }
  }

  found
}

// Returns where the seeds come to rest.
pub inline fn Slope.tilt(self, seeds: Layer) -> Layer {
  match @direction {
    :left | :right => compact_rows(seeds, self)
    :up | :down => transpose_layer(compact_rows(transpose_layer(seeds), @transposed()))
  }
}

// Tilts many trays of the same shape, several at a time.
pub simd fn Slope.tilt_all(self, positions: [Layer], edit tilted: [Layer]) {
  require tilted.size == positions.size

  // Each direction gets a loop of its own, in which it's a constant.
  match @direction {
    :left => tilt_each(Slope { ..self, direction: :left }, positions, edit tilted)
    :right => tilt_each(Slope { ..self, direction: :right }, positions, edit tilted)
    :up => tilt_each(Slope { ..self, direction: :up }, positions, edit tilted)
    :down => tilt_each(Slope { ..self, direction: :down }, positions, edit tilted)
  }
}

inline fn tilt_each(slope: Slope, positions: [Layer], edit tilted: [Layer]) {
  require tilted.size == positions.size

  for i in 0..positions.size { tilted[i] = slope.tilt(positions[i]) }
}

// Seven steps are enough, even for a seed that first has to wait for those ahead of it.
inline fn compact_rows(seeds: Layer, slope: Slope) -> Layer {
  var sliding = seeds
  for _ in 1..side { sliding = step_rows(sliding, slope) }
  sliding
}

// Moves every seed that can move one square along its row.
inline fn step_rows(seeds: Layer, slope: Slope) -> Layer {
  empty = ~(seeds.small | seeds.large)
  is_left = slope.direction is :left
  has_room = if is_left { (empty <<% 1) & ~left_column } else { (empty >> 1) & ~right_column }
  small = seeds.small & has_room & ~slope.walls
  large = seeds.large & has_room & ~(slope.walls | slope.slots)
  Layer.new(
    seeds.small ^ small ^ (if is_left { small >> 1 } else { small <<% 1 }),
    seeds.large ^ large ^ (if is_left { large >> 1 } else { large <<% 1 }),
  )
}

inline fn Slope.transposed(self) -> Slope {
  direction: Direction = match @direction {
    :left => :up
    :right => :down
    :up => :left
    :down => :right
  }

  Slope { direction, walls: transpose(@walls), slots: transpose(@slots) }
}

inline fn transpose_layer(seeds: Layer) -> Layer {
  Layer.new(transpose(seeds.small), transpose(seeds.large))
}

// Swaps rows with columns, by swapping the opposite corners of blocks of 2, 4 and then 8 squares a
// side.
inline fn transpose(set: Squares) -> Squares {
  pairs = swap_bits(set, 0x00aa_00aa_00aa_00aa, 7)
  quarters = swap_bits(pairs, 0x0000_cccc_0000_cccc, 14)
  swap_bits(quarters, 0x0000_0000_f0f0_f0f0, 28)
}

// Swaps each bit in `lower` with the one that's `distance` above it.
inline fn swap_bits(bits: u64, lower: u64, distance: Int) -> u64 {
  require 0 <= distance < 64

  differing = (bits ^ (bits >> distance)) & lower
  bits ^ differing ^ (differing <<% distance)
}
