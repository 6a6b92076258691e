import random
import ./drawing
import ./model
import ./plain

test "it agrees with the model" (seed: u64, has_reachable_cups: Bool) {
  var rng = random.new(seed)
  var level = model.random_level(edit rng, max_length: 4)
  distances = model.distances(level.tray, level.seeds)
  if has_reachable_cups { level.cups = distances.keys()[rng.below(distances.size)] }

  fewest = distances
    .filter_map((seeds, tilts) => if model.is_sorted(seeds, level.cups) { tilts } else { none })
    .min()
  match solve(level) {
    :solvable(moves) => expect moves.size == fewest and model.is_solution(level, moves)
    :hopeless(count) => expect fewest is none and count == distances.size
    :undecided(_) => panic("a small tray is within the limit")
  }
}

test "it gives the plain search's moves and counts" (seed: u64, is_roomy: Bool) {
  var rng = random.new(seed)
  level = if is_roomy { plain.roomy_level(edit rng) } else { model.random_level(edit rng) }
  limit = rng.between(1, 1 << rng.between(1, 12))
  expect solve(level, limit) == plain.solve(level, limit)
}

test "a search that's cut short is never called hopeless" (seed: u64, limit: u8) {
  var rng = random.new(seed)
  level = model.random_level(edit rng, max_length: 4)
  match solve(level, Int(limit % 16) + 1) {
    :undecided(count) => expect count > limit % 16 + 1
    verdict => expect verdict == solve(level)
  }
}

test "a level that starts sorted needs no moves" {
  expect solve(drawing.parse("+---+\n|(o)|\n+---+")) == :solvable([])
}

test "a large seed at a slot can make a level hopeless" {
  rim = "+---+---+---+---+"
  expect solve(drawing.parse("{rim}\n|( ):[ ]  o   O |\n{rim}")) == :solvable([:left])
  expect solve(drawing.parse("{rim}\n|( ):[ ]  O   o |\n{rim}")) == :hopeless(2)
}
