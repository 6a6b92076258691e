import random
import ./grid { Square }
import ./model

test "a tilt matches the model" (seed: u64, direction: Direction) {
  var rng = random.new(seed)
  tray = model.random_tray(edit rng)
  seeds = model.random_layer(edit rng, tray)
  expect Slope.new(tray, direction).tilt(seeds) == model.tilt(tray, seeds, direction)
}

test "an animation ends where its tilt does" (seed: u64, direction: Direction) {
  var rng = random.new(seed)
  tray = model.random_tray(edit rng)
  start = model.random_layer(edit rng, tray)
  slope = Slope.new(tray, direction)
  var shown = start
  for _ in 1..side { shown = slope.nudge(shown) }
  expect shown == slope.tilt(start)
}

test "a queue of any length crosses the largest tray" {
  tray = Tray.new(8, 8)
  var seeds = Layer.empty()
  for square in grid.squares {
    if square.column <= square.row {
      seeds.set(square, if square.row % 2 == 0 { :small } else { :large })
    }
  }

  for direction in [Direction.right, :up, :left, :down] {
    expected = model.tilt(tray, seeds, direction)
    seeds = Slope.new(tray, direction).tilt(seeds)
    expect seeds == expected
  }
}

test "transposing swaps a square's row and column" {
  for square in grid.squares {
    expect transpose(square.mask()) == Square { row: square.column, column: square.row }.mask()
  }
}
