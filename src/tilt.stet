// The fast tilt. It packs the seeds of all eight rows toward one end at once, with shifts and
// masks. To tilt up or down, it transposes the tray so that the columns become rows. There are no
// branches, so a vector holds a tray in each lane.
part lemmas/tilt

import ./grid { Coordinate, Direction, Layer, Square, Squares, left_column, right_column, side }
import ./level
import ./line { Barriers, Line, along, seeds_along }
import ./tray { Dividers, Tray }

// A tray that's tipped in one direction, with the squares that have a wall or a slot on that side.
pub data Slope { direction: Direction, walls: Squares, slots: Squares }

pub fn Slope.new(tray: Tray, direction: Direction) -> Slope {
  claim result.direction == direction
  claim every square: Square {
    square.is_in(result.walls) == (tray.divider(square, direction) == :wall)
      and square.is_in(result.slots) == (tray.divider(square, direction) == :slot)
  }

  Dividers { walls, slots } = tray.dividers(direction)
  Slope { direction, walls, slots }
}

// Returns where the seeds come to rest.
pub inline fn Slope.tilt(self, seeds: Layer) -> Layer {
  // Each row or column ends up just as the plain version leaves it.
  claim every index in 0..side {
    seeds_along(result, @direction, index)
      == line.slide(seeds_along(seeds, @direction, index), @barriers(index))
  }

  match @direction {
    :left | :right => compact_rows(seeds, self)
    :up | :down => transpose_layer(compact_rows(transpose_layer(seeds), @transposed()))
  }
}

// Where a player's tilt leaves the seeds. What's claimed of a search is in terms of this.
pub spec fn tilted(tray: Tray, seeds: Layer, direction: Direction) -> Layer {
  opaque
  Slope.new(tray, direction).tilt(seeds)
}

// Returns one frame of a tilt's animation, in which each seed that can move goes one square.
pub fn Slope.nudge(self, seeds: Layer) -> Layer {
  claim every index in 0..side {
    seeds_along(result, @direction, index)
      == step_line(seeds_along(seeds, @direction, index), @barriers(index))
  }

  match @direction {
    :left | :right => step_rows(seeds, self)
    :up | :down => transpose_layer(step_rows(transpose_layer(seeds), @transposed()))
  }
}

// What an animation shows after this many frames.
pub spec fn Slope.frame(self, seeds: Layer, frames: Int) -> Layer {
  if frames <= 0 { seeds } else { @nudge(@frame(seeds, frames - 1)) }
}

// Says whether a tilt along the rows would move any seed.
pub inline fn Slope.moves_rows(self, seeds: Layer) -> Bool {
  proved require @direction is :left | :right
  claim result == (@tilt(seeds) != seeds) by { a_free_seed_moves(self, seeds) }

  (small, large) = free_seeds(seeds, self)
  small | large != 0
}

// Seven steps are enough, even for a seed that first has to wait for those ahead of it.
inline fn compact_rows(seeds: Layer, slope: Slope) -> Layer {
  proved require slope.direction is :left | :right
  claim every index in 0..side {
    seeds_along(result, slope.direction, index)
      == line.slide(seeds_along(seeds, slope.direction, index), slope.barriers(index))
  }

  var sliding = seeds
  for done in 0..side - 1 {
    invariant every index in 0..side {
      seeds_along(sliding, slope.direction, index)
        == stepped(seeds_along(seeds, slope.direction, index), slope.barriers(index), done)
    }

    sliding = step_rows(sliding, slope)
  }

  prove every index in 0..side {
    stepped(seeds_along(seeds, slope.direction, index), slope.barriers(index), side - 1)
      == line.slide(seeds_along(seeds, slope.direction, index), slope.barriers(index))
  } by {
    seven_steps_are_a_slide(seeds_along(seeds, slope.direction, index), slope.barriers(index))
  }

  sliding
}

// Moves every seed that can move one square along its row.
inline fn step_rows(seeds: Layer, slope: Slope) -> Layer {
  proved require slope.direction is :left | :right
  claim every index in 0..side {
    seeds_along(result, slope.direction, index)
      == step_line(seeds_along(seeds, slope.direction, index), slope.barriers(index))
  }

  (small, large) = free_seeds(seeds, slope)
  is_left = slope.direction is :left
  stepped_seeds = Layer.new(moved(seeds.small, small, is_left), moved(seeds.large, large, is_left))
  prove stepped_seeds == shifted(seeds, slope) by bits
  stepped_seeds
}

// Moves some of a set's seeds into the empty squares beside them. Adding a seed's bit carries it
// one square right, and taking away half of its bit moves it left.
inline fn moved(set: Squares, movers: Squares, is_left: Bool) -> Squares {
  proved require movers & ~set == 0
  proved require if is_left {
    movers & 1 == 0 and (movers >> 1) & set == 0
  } else {
    movers >> 63 == 0 and (movers <<% 1) & set == 0
  }

  claim result == set ^ movers ^ (if is_left { movers >> 1 } else { movers <<% 1 }) by bits

  if is_left { set - (movers >> 1) } else { set + movers }
}

// Returns the small seeds and the large ones that can move one square along their row.
inline fn free_seeds(seeds: Layer, slope: Slope) -> (Squares, Squares) {
  full = seeds.small | seeds.large
  (blocked, edge) = if slope.direction is :left {
    (full <<% 1, left_column)
  } else {
    (full >> 1, right_column)
  }

  (
    seeds.small & ~blocked & ~(slope.walls | edge),
    seeds.large & ~blocked & ~(slope.walls | slope.slots | edge),
  )
}

// The same slope, for seeds that have been transposed.
pub inline fn Slope.transposed(self) -> Slope {
  direction: Direction = match @direction {
    :left => :up
    :right => :down
    :up => :left
    :down => :right
  }

  Slope { direction, walls: transpose(@walls), slots: transpose(@slots) }
}

pub inline fn transpose_layer(seeds: Layer) -> Layer {
  Layer.new(transpose(seeds.small), transpose(seeds.large))
}

// Swaps rows with columns, by swapping the opposite corners of blocks of 2, 4 and then 8 squares a
// side.
inline fn transpose(set: Squares) -> Squares {
  claim every index in 0..side {
    along(result, :left, index) == along(set, :up, index)
      and along(result, :right, index) == along(set, :down, index)
  } by bits

  claim every index in 0..side {
    along(result, :up, index) == along(set, :left, index)
      and along(result, :down, index) == along(set, :right, index)
  } by bits

  pairs = swap_bits(set, 0x00aa_00aa_00aa_00aa, 7)
  quarters = swap_bits(pairs, 0x0000_cccc_0000_cccc, 14)
  swap_bits(quarters, 0x0000_0000_f0f0_f0f0, 28)
}

// Swaps each bit in `lower` with the one that's `distance` above it.
inline fn swap_bits(bits: u64, lower: u64, distance: Int) -> u64 {
  require 0 <= distance < 64

  choose(lower <<% distance, bits <<% distance, choose(lower, bits >> distance, bits))
}

// Takes the bits in the mask from `inside`, and the rest from `outside`.
inline fn choose(mask: u64, inside: u64, outside: u64) -> u64 {
  outside ^ ((inside ^ outside) & mask)
}

// The rest is for the proof that a tilt matches the plain version.

fn Slope.barriers(self, index: Coordinate) -> Barriers {
  Barriers { walls: along(@walls, @direction, index), slots: along(@slots, @direction, index) }
}

// What `step_rows` does, with no carries.
fn shifted(seeds: Layer, slope: Slope) -> Layer {
  proved require slope.direction is :left | :right
  claim every index in 0..side {
    seeds_along(result, slope.direction, index)
      == step_line(seeds_along(seeds, slope.direction, index), slope.barriers(index))
  } by bits

  empty = ~(seeds.small | seeds.large)
  is_left = slope.direction is :left
  has_room = if is_left { (empty <<% 1) & ~left_column } else { (empty >> 1) & ~right_column }
  small = seeds.small & has_room & ~slope.walls
  large = seeds.large & has_room & ~(slope.walls | slope.slots)
  Layer.new(
    seeds.small ^ small ^ (if is_left { small >> 1 } else { small <<% 1 }),
    seeds.large ^ large ^ (if is_left { large >> 1 } else { large <<% 1 }),
  )
}

// What `step_rows` does to one row.
fn step_line(seeds: Line, barriers: Barriers) -> Line {
  has_room = ~(seeds.small | seeds.large) <<% 1
  small = seeds.small & has_room & ~barriers.walls
  large = seeds.large & has_room & ~(barriers.walls | barriers.slots)
  Line { small: seeds.small ^ small ^ (small >> 1), large: seeds.large ^ large ^ (large >> 1) }
}

spec fn stepped(seeds: Line, barriers: Barriers, steps: Int) -> Line {
  if steps <= 0 { seeds } else { step_line(stepped(seeds, barriers, steps - 1), barriers) }
}

proof fn seven_steps_are_a_slide(seeds: Line, barriers: Barriers) {
  require seeds.small & seeds.large == 0
  claim stepped(seeds, barriers, 7) == line.slide(seeds, barriers) by {
    unfold stepped(seeds, barriers, 7) 8
  }

  spec after_two = step_line(step_line(seeds, barriers), barriers)
  spec after_four = step_line(step_line(after_two, barriers), barriers)
  spec after_six = step_line(step_line(after_four, barriers), barriers)
  prove step_line(after_six, barriers) == line.slide(seeds, barriers) by bits
}
