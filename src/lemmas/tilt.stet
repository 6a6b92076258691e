// Facts about tilts that the searches rely on.
part of tilt

pub spec fn is_vertical(direction: Direction) -> Bool { direction is :up | :down }

// A tilt ends the same, whether or not another along the same axis came first.
pub proof fn only_the_last_tilt_counts(
  tray: Tray,
  seeds: Layer,
  first: Direction,
  last: Direction,
) {
  require is_vertical(first) == is_vertical(last)
  claim tilted(tray, tilted(tray, seeds, first), last) == tilted(tray, seeds, last)

  (one, other) = (Slope.new(tray, first), Slope.new(tray, last))
  between = one.tilt(seeds)
  prove every index in 0..side {
    seeds_along(other.tilt(between), last, index) == seeds_along(other.tilt(seeds), last, index)
  } by {
    if first == last {
      sliding_again(seeds_along(seeds, last, index), other.barriers(index))
    } else {
      lines_turn_around(seeds, first, last, index)
      lines_turn_around(between, first, last, index)
      barriers_turn_around(tray, first, last, index)
      sliding_back(seeds_along(seeds, first, index), one.barriers(index), other.barriers(index))
    }
  }

  same_lines(other.tilt(between), other.tilt(seeds), last)
}

proof fn same_lines(a: Layer, b: Layer, direction: Direction) {
  require every index in 0..side {
    seeds_along(a, direction, index) == seeds_along(b, direction, index)
  }

  claim a == b

  line.lines_cover_the_grid(a.small, b.small, direction)
  line.lines_cover_the_grid(a.large, b.large, direction)
}

proof fn sliding_again(seeds: Line, barriers: Barriers) {
  require seeds.small & seeds.large == 0
  claim line.slide(line.slide(seeds, barriers), barriers) == line.slide(seeds, barriers) by bits
}

proof fn sliding_back(seeds: Line, barriers: Barriers, opposite: Barriers) {
  require seeds.small & seeds.large == 0, are_opposite(barriers, opposite)
  claim line.slide(turned(line.slide(seeds, barriers)), opposite)
    == line.slide(turned(seeds), opposite)

  stepping_back(seeds, barriers, opposite, 7)
  seven_steps_are_a_slide(seeds, barriers)
}

proof fn stepping_back(seeds: Line, barriers: Barriers, opposite: Barriers, steps: Int) {
  require seeds.small & seeds.large == 0, are_opposite(barriers, opposite)
  claim line.slide(turned(stepped(seeds, barriers, steps)), opposite)
    == line.slide(turned(seeds), opposite)
  claim stepped(seeds, barriers, steps).small & stepped(seeds, barriers, steps).large == 0

  if steps > 0 {
    stepping_back(seeds, barriers, opposite, steps - 1)
    one_step_back(stepped(seeds, barriers, steps - 1), barriers, opposite)
  }
}

proof fn one_step_back(seeds: Line, barriers: Barriers, opposite: Barriers) {
  require seeds.small & seeds.large == 0, are_opposite(barriers, opposite)
  claim step_line(seeds, barriers).small & step_line(seeds, barriers).large == 0 by bits
  claim line.slide(turned(step_line(seeds, barriers)), opposite)
    == line.slide(turned(seeds), opposite) by bits
}

// A line, as it's seen from its other end.
fn turned(seeds: Line) -> Line {
  Line { small: seeds.small.reverse_bits(), large: seeds.large.reverse_bits() }
}

// Says whether these are the same dividers, seen from the two ends of a line.
fn are_opposite(one: Barriers, other: Barriers) -> Bool {
  other.walls >> 1 == one.walls.reverse_bits() & 0x7f
    and other.slots >> 1 == one.slots.reverse_bits() & 0x7f
}

proof fn lines_turn_around(seeds: Layer, one: Direction, other: Direction, index: Coordinate) {
  require one != other, is_vertical(one) == is_vertical(other)
  claim seeds_along(seeds, other, index) == turned(seeds_along(seeds, one, index)) by bits
}

proof fn barriers_turn_around(tray: Tray, one: Direction, other: Direction, index: Coordinate) {
  require one != other, is_vertical(one) == is_vertical(other)
  claim are_opposite(
    Slope.new(tray, one).barriers(index),
    Slope.new(tray, other).barriers(index),
  ) by bits
}

proof fn a_free_seed_moves(slope: Slope, seeds: Layer) {
  require slope.direction is :left | :right
  claim (slope.tilt(seeds) == seeds) == (free_seeds(seeds, slope) == (0, 0))

  prove (free_seeds(seeds, slope) == (0, 0)) == every index in 0..side {
    is_at_rest(seeds_along(seeds, slope.direction, index), slope.barriers(index))
  } by bits

  prove every index in 0..side {
    is_at_rest(seeds_along(seeds, slope.direction, index), slope.barriers(index))
      == (seeds_along(slope.tilt(seeds), slope.direction, index)
        == seeds_along(seeds, slope.direction, index))
  } by {
    rest_is_final(seeds_along(seeds, slope.direction, index), slope.barriers(index))
  }

  if free_seeds(seeds, slope) == (0, 0) { same_lines(slope.tilt(seeds), seeds, slope.direction) }
}

fn is_at_rest(seeds: Line, barriers: Barriers) -> Bool { step_line(seeds, barriers) == seeds }

proof fn rest_is_final(seeds: Line, barriers: Barriers) {
  require seeds.small & seeds.large == 0
  claim is_at_rest(seeds, barriers) == (line.slide(seeds, barriers) == seeds) by bits
}

pub spec fn is_full(seeds: Layer) -> Bool { ~(seeds.small | seeds.large) == 0 }

// Nothing moves if all 64 squares have a seed, and no tilt fills them all.
pub proof fn full_trays_are_apart(tray: Tray, seeds: Layer, direction: Direction) {
  claim if is_full(seeds) or is_full(tilted(tray, seeds, direction)) {
    tilted(tray, seeds, direction) == seeds
  }

  slope = Slope.new(tray, direction)
  if is_full(seeds) or is_full(slope.tilt(seeds)) {
    prove every index in 0..side {
      seeds_along(slope.tilt(seeds), direction, index) == seeds_along(seeds, direction, index)
    } by {
      full_lines(seeds, direction, index)
      full_lines_are_apart(seeds_along(seeds, direction, index), slope.barriers(index))
    }

    same_lines(slope.tilt(seeds), seeds, direction)
  }
}

fn is_full_line(seeds: Line) -> Bool { seeds.small | seeds.large == 0xff }

proof fn full_lines(seeds: Layer, direction: Direction, index: Coordinate) {
  claim if is_full(seeds) { is_full_line(seeds_along(seeds, direction, index)) } by bits
}

proof fn full_lines_are_apart(seeds: Line, barriers: Barriers) {
  require seeds.small & seeds.large == 0
  claim if is_full_line(seeds) or is_full_line(line.slide(seeds, barriers)) {
    line.slide(seeds, barriers) == seeds
  } by bits
}

// Transposing twice changes nothing, and tilting a transposed tray tilts its columns.
pub proof fn transposing_back(seeds: Layer) {
  claim transpose_layer(transpose_layer(seeds)) == seeds by bits
  claim is_full(transpose_layer(seeds)) == is_full(seeds) by bits
}

pub proof fn tilting_transposed(slope: Slope, seeds: Layer) {
  require is_vertical(slope.direction)
  claim slope.transposed().tilt(transpose_layer(seeds)) == transpose_layer(slope.tilt(seeds))

  transposing_back(slope.transposed().tilt(transpose_layer(seeds)))
}

// An animation ends where its tilt does, by its seventh frame.
pub proof fn animations_end(slope: Slope, seeds: Layer) {
  claim slope.frame(seeds, side - 1) == slope.tilt(seeds)

  way = slope.direction
  prove every index in 0..side {
    seeds_along(slope.frame(seeds, side - 1), way, index)
      == seeds_along(slope.tilt(seeds), way, index)
  } by {
    frames_are_steps(slope, seeds, index, side - 1)
    seven_steps_are_a_slide(seeds_along(seeds, way, index), slope.barriers(index))
  }

  same_lines(slope.frame(seeds, side - 1), slope.tilt(seeds), way)
}

proof fn frames_are_steps(slope: Slope, seeds: Layer, index: Coordinate, frames: Int) {
  claim seeds_along(slope.frame(seeds, frames), slope.direction, index)
    == stepped(seeds_along(seeds, slope.direction, index), slope.barriers(index), frames)

  if frames > 0 { frames_are_steps(slope, seeds, index, frames - 1) }
}

// No tilt takes a seed over the rim.
pub proof fn seeds_stay_inside(tray: Tray, seeds: Layer, way: Direction) {
  require level.is_inside(seeds, tray)
  claim level.is_inside(tilted(tray, seeds, way), tray)

  (slope, inside) = (Slope.new(tray, way), grid.rectangle(tray.width, tray.height))
  inside_is_a_rectangle(seeds, tray)
  lines_are_within(seeds, inside, way)
  lines_are_within(slope.tilt(seeds), inside, way)
  prove every index in 0..side {
    is_within(seeds_along(slope.tilt(seeds), way, index), along(inside, way, index))
  } by {
    lines_are_walled(slope, inside, index)
    slides_stay_within(
      seeds_along(seeds, way, index),
      slope.barriers(index),
      along(inside, way, index),
    )
  }
}

proof fn inside_is_a_rectangle(seeds: Layer, tray: Tray) {
  spec strays = (seeds.small | seeds.large) & ~grid.rectangle(tray.width, tray.height)
  claim level.is_inside(seeds, tray) == (strays == 0)

  if level.is_inside(seeds, tray) { grid.same_members(strays, 0) }
}

fn is_within(seeds: Line, depths: line.Depths) -> Bool {
  (seeds.small | seeds.large) & ~depths == 0
}

// There's a wall wherever a seed could slide out of these squares.
fn is_walled(depths: line.Depths, barriers: Barriers) -> Bool {
  depths & ~(depths <<% 1) & ~barriers.walls == 0
}

proof fn lines_are_walled(slope: Slope, set: Squares, index: Coordinate) {
  require set & ~grid.with_neighbor_in(set, slope.direction) & ~slope.walls == 0
  claim is_walled(along(set, slope.direction, index), slope.barriers(index)) by bits
}

proof fn lines_are_within(seeds: Layer, set: Squares, way: Direction) {
  claim ((seeds.small | seeds.large) & ~set == 0) == every index in 0..side {
    is_within(seeds_along(seeds, way, index), along(set, way, index))
  } by bits
}

proof fn slides_stay_within(seeds: Line, barriers: Barriers, depths: line.Depths) {
  require seeds.small & seeds.large == 0, is_within(seeds, depths), is_walled(depths, barriers)
  claim is_within(line.slide(seeds, barriers), depths) by bits
}
