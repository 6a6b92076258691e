// A puzzle: a tray, its seeds, and the cups that they have to be sorted into.
import ./grid { Direction, Layer, Square, side }
import ./tilt { Slope }
import ./tray { Tray }

pub data Level { tray: Tray, seeds: Layer, cups: Layer }

// It has nothing outside its rim, so a drawing can show all of it.
pub spec fn Level.is_tidy(self) -> Bool {
  @tray.is_tidy() and is_inside(@seeds, @tray) and is_inside(@cups, @tray)
}

pub spec fn is_inside(layer: Layer, tray: Tray) -> Bool {
  every square: Square { tray.has(square) or layer.at(square) is none }
}

// Says whether every seed is in a cup of its own size. Cups may be left over.
pub inline fn is_sorted(seeds: Layer, cups: Layer) -> Bool {
  claim result == every row in 0..side {
    every column in 0..side { is_settled(Square { row, column }, seeds, cups) }
  } by bits

  (seeds.small & ~cups.small) | (seeds.large & ~cups.large) == 0
}

spec fn is_settled(square: Square, seeds: Layer, cups: Layer) -> Bool {
  (not square.is_in(seeds.small) or square.is_in(cups.small))
    and (not square.is_in(seeds.large) or square.is_in(cups.large))
}

pub fn Level.is_solved(self) -> Bool { is_sorted(@seeds, @cups) }

pub fn Level.tilt(edit self, direction: Direction) {
  @seeds = Slope.new(@tray, direction).tilt(@seeds)
}

pub fn Level.can_slide(self) -> Bool {
  Direction.all.any(direction => Slope.new(@tray, direction).tilt(@seeds) != @seeds)
}

test "the seeds are sorted when each is in a cup of its size" (seeds: Layer, spare: Layer) {
  var cups = spare
  for square in grid.squares {
    if seeds.at(square) is some(kind) { cups.set(square, kind) }
  }

  expect is_sorted(seeds, cups)
  for square in grid.squares {
    kind = seeds.at(square) else continue
    for wrong_cup in [none, some(if kind == :small { grid.Kind.large } else { :small })] {
      var wrong = copy cups
      wrong.set(square, wrong_cup)
      expect not is_sorted(seeds, wrong)
    }
  }
}
