// The plain version of a tilt: one row or column, a seed at a time and a square at a time. It's
// what the fast tilt has to match, and the game never runs it.
//
// A square's depth is its distance from the low end of the line, which the seeds slide toward.
import ./grid { Coordinate, Direction, Layer, Square, Squares, side }

// A set of a line's squares, with a bit for each depth.
pub type Depths = u8

pub data Line { small: Depths, large: Depths }

// The squares that have a wall or a slot on their low side.
pub data Barriers { walls: Depths, slots: Depths }

// Slides each seed until it's blocked, starting with the lowest.
pub fn slide(seeds: Line, barriers: Barriers) -> Line {
  var line = seeds
  for start in 1..side {
    for depth in reverse 1..=start {
      if can_move(line, barriers, depth) { line = moved(line, depth) }
    }
  }

  line
}

// Says whether there's a seed at this depth that can go one square lower.
pub fn can_move(line: Line, barriers: Barriers, depth: Coordinate) -> Bool {
  if depth == 0 or has(line.small | line.large, depth - 1) { return false }
  if has(barriers.walls, depth) { return false }
  has(line.small, depth) or (has(line.large, depth) and not has(barriers.slots, depth))
}

fn moved(line: Line, depth: Coordinate) -> Line {
  require depth > 0

  from_and_to = u8(0b11) << (depth - 1)
  if has(line.small, depth) {
    Line { ..line, small: line.small ^ from_and_to }
  } else {
    Line { ..line, large: line.large ^ from_and_to }
  }
}

pub fn has(depths: Depths, depth: Coordinate) -> Bool { (depths >> depth) & 1 == 1 }

// Returns the seeds in one of the rows or columns that a tilt in this direction slides along.
pub fn seeds_along(seeds: Layer, direction: Direction, index: Coordinate) -> Line {
  claim result.small & result.large == 0

  prove every other in 0..side {
    along(seeds.small, direction, other) & along(seeds.large, direction, other) == 0
  } by bits

  Line { small: along(seeds.small, direction, index), large: along(seeds.large, direction, index) }
}

pub fn along(set: Squares, direction: Direction, index: Coordinate) -> Depths {
  var depths: Depths = 0
  for depth in 0..side {
    if square_at(direction, index, depth).is_in(set) { depths |= u8(1) << depth }
  }

  depths
}

fn square_at(direction: Direction, index: Coordinate, depth: Coordinate) -> Square {
  match direction {
    :left => Square { row: index, column: depth }
    :right => Square { row: index, column: side - 1 - depth }
    :up => Square { row: depth, column: index }
    :down => Square { row: side - 1 - depth, column: index }
  }
}

// No square is left out of the lines, so what holds for every line holds for the whole tray.
pub proof fn lines_cover_the_grid(a: Squares, b: Squares, direction: Direction) {
  claim (a == b)
    == every index in 0..side { along(a, direction, index) == along(b, direction, index) } by bits
}

// What must never happen in a slide, said without looking at how seeds move.
pub proof fn sliding_does_no_harm(seeds: Line, barriers: Barriers, depth: Coordinate) {
  require seeds.small & seeds.large == 0

  // No seed vanishes, appears, changes size or passes another.
  claim sizes_in_order(slide(seeds, barriers)) == sizes_in_order(seeds) by bits

  // No small seed gets through a wall, and no large one through a wall or a slot.
  claim if has(barriers.walls, depth) {
    count_below(slide(seeds, barriers).small, depth) == count_below(seeds.small, depth)
  } by bits

  claim if has(barriers.walls | barriers.slots, depth) {
    count_below(slide(seeds, barriers).large, depth) == count_below(seeds.large, depth)
  } by bits

  // No seed stops while it could still slide.
  claim not can_move(slide(seeds, barriers), barriers, depth) by bits
}

// Spells out a line's seeds from its low end, as a 1 and then a binary digit for each seed's size.
fn sizes_in_order(line: Line) -> u16 {
  var digits: u16 = 1
  for depth in 0..side {
    if has(line.small, depth) { digits = digits <<% 1 }
    if has(line.large, depth) { digits = (digits <<% 1) | 1 }
  }

  digits
}

fn count_below(depths: Depths, depth: Coordinate) -> Int {
  (depths & ((u8(1) << depth) - 1)).count_ones()
}
