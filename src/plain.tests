// The plain search, which goes a position at a time. The fast one has to give the same answers.
import random { Rng }
import ./grid { Direction, Layer }
import ./level { Level, is_sorted }
import ./model
import ./search { Limit, Verdict }
import ./tilt { Slope }
import ./tray { Tray }

// The positions are in the order they were found, each with the tilt and the parent that led to it.
pub data Search {
  slopes: List<Slope>,
  positions: List<Layer>,
  origins: Map<Layer, (Direction, Layer)?>,
  expanded: Size = 0,
}

pub fn Search.new(tray: Tray, start: Layer) -> Search {
  var origins = Map<Layer, (Direction, Layer)?>()
  origins[start] = none
  Search { slopes: Direction.all.map(way => Slope.new(tray, way)), positions: [start], origins }
}

pub fn Search.is_finished(self) -> Bool { @expanded == @positions.size }

// Tilts the next 32 positions in every direction.
pub fn Search.advance(edit self) {
  for _ in 0..min(32, @positions.size - @expanded) {
    parent = @positions[@expanded]
    for slope in @slopes {
      next = slope.tilt(parent)
      if not @origins.has(next) {
        @origins[next] = (slope.direction, parent)
        @positions.push(next)
      }
    }

    @expanded += 1
  }
}

pub fn Search.moves_to(self, position: Layer) -> List<Direction> {
  (direction, parent) = @origins[position] else return []
  @moves_to(parent) + [direction]
}

pub fn solve(level: Level, limit: Limit) -> Verdict {
  var search = Search.new(level.tray, level.seeds), checked: Size = 0
  loop {
    for position in search.positions[checked..] {
      if is_sorted(position, level.cups) { return :solvable(search.moves_to(position)) }
    }

    checked = search.positions.size
    if search.is_finished() { return :hopeless(checked) }
    if checked > limit { return :undecided(checked) }
    search.advance()
  }
}

// Returns a level like a handmade one, which has far more positions than the model's random ones.
// Its cups are where some tilts leave its seeds, with a few to spare.
pub fn roomy_level(edit rng: Rng) -> Level {
  var tray = Tray.new(rng.between(3, 8), rng.between(3, 8)), seeds = Layer.empty()
  for square in tray.squares() {
    for direction in [Direction.right, :down] {
      if tray.neighbor(square, direction) is not none and rng.chance(0.2) {
        tray.set_divider(square, direction, if rng.chance(0.5) { :slot } else { :wall })
      }
    }
  }

  for square in rng.sample(tray.squares(), rng.between(2, tray.squares().size / 2)) {
    seeds.set(square, if rng.chance(0.5) { :small } else { :large })
  }

  var cups = seeds
  for _ in 0..rng.below(60) { cups = model.tilt(tray, cups, Direction.all[rng.below(4)]) }
  for square in rng.sample(tray.squares(), rng.below(4)) {
    if cups.at(square) is none { cups.set(square, :small) }
  }

  Level { tray, seeds, cups }
}
