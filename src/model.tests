// A slow and obvious model of the game, and random trays to compare it on.
import random { Rng }
import ./grid { Direction, Layer }
import ./level { Level }
import ./tray { Divider, Tray }

// Moves any seed that can move by one square, until none can.
pub fn tilt(tray: Tray, seeds: Layer, direction: Direction) -> Layer {
  var now = seeds
  loop {
    before = now
    for square in grid.squares {
      kind = now.at(square) else continue
      next = square.neighbor(direction) else continue
      divider = tray.divider(square, direction)
      if now.at(next) is none and (divider == :open or (divider == :slot and kind == :small)) {
        now.set(square, none)
        now.set(next, kind)
      }
    }

    if now == before { return now }
  }
}

// Trays range from bare to cluttered.
pub fn random_tray(edit rng: Rng, max_length: Int = 8) -> Tray {
  var tray = Tray.new(rng.between(1, max_length), rng.between(1, max_length))
  clutter = rng.float()
  for square in tray.squares() {
    for direction in [Direction.right, :down] {
      if tray.neighbor(square, direction) is not none and rng.chance(clutter) {
        tray.set_divider(square, direction, Divider.all[rng.below(3)])
      }
    }
  }

  tray
}

// Layers range from empty to full.
pub fn random_layer(edit rng: Rng, tray: Tray) -> Layer {
  var layer = Layer.empty()
  crowding = rng.float()
  for square in tray.squares() {
    if rng.chance(crowding) {
      layer.set(square, if rng.chance(0.6) { :small } else { :large })
    }
  }

  layer
}

pub fn random_level(edit rng: Rng, max_length: Int = 8) -> Level {
  tray = random_tray(edit rng, max_length)
  Level { tray, seeds: random_layer(edit rng, tray), cups: random_layer(edit rng, tray) }
}

// Returns every position that can be reached, with the fewest tilts that reach it.
pub fn distances(tray: Tray, start: Layer) -> Map<Layer, Int> {
  var found = Map.of_pairs([(start, 0)]), queue = Deque<Layer>()
  queue.push_back(start)
  while queue.pop_front() is some(seeds) {
    for direction in Direction.all {
      next = tilt(tray, seeds, direction)
      if not found.has(next) {
        found[next] = found[seeds] + 1
        queue.push_back(next)
      }
    }
  }

  found
}

pub fn is_sorted(seeds: Layer, cups: Layer) -> Bool {
  grid.squares.all(square => seeds.at(square) is none or seeds.at(square) == cups.at(square))
}

pub fn is_solution(level: Level, moves: [Direction]) -> Bool {
  var seeds = level.seeds
  for direction in moves { seeds = tilt(level.tray, seeds, direction) }
  is_sorted(seeds, level.cups)
}

// Returns the tilts that count, if they win.
pub fn winning_tilts(level: Level, tilts: [Direction]) -> List<Direction>? {
  if is_sorted(level.seeds, level.cups) { return none }
  var seeds = level.seeds, counted = List<Direction>()
  for direction in tilts {
    next = tilt(level.tray, seeds, direction)
    if next != seeds { counted.push(direction) }
    seeds = next
    if is_sorted(seeds, level.cups) { return counted }
  }

  none
}

// Returns what a win in this many tilts earns.
pub fn stars(level: Level, tilts: Int, is_hinted: Bool) -> Int {
  if is_hinted { return 1 }
  can_be_beaten = distances(level.tray, level.seeds)
    .any((seeds, distance) => distance < tilts and is_sorted(seeds, level.cups))
  if can_be_beaten { 2 } else { 3 }
}
