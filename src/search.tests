import random
import ./drawing
import ./model
import ./plain

test "it agrees with the model" (seed: u64, has_reachable_cups: Bool) {
  var rng = random.new(seed)
  var level = model.random_level(edit rng, max_length: 4)
  distances = model.distances(level.tray, level.seeds)
  if has_reachable_cups { level.cups = distances.keys()[rng.below(distances.size)] }

  fewest = distances
    .filter_map((seeds, tilts) => if model.is_sorted(seeds, level.cups) { tilts } else { none })
    .min()
  match solve(level) {
    :solvable(moves) => expect moves.size == fewest and model.is_solution(level, moves)
    :hopeless(count) => expect fewest is none and count == distances.size
    :undecided(_) => panic("a small tray is within the limit")
  }
}

test "it gives the plain search's moves and counts" (seed: u64, is_roomy: Bool) {
  var rng = random.new(seed)
  level = if is_roomy { plain.roomy_level(edit rng) } else { model.random_level(edit rng) }
  limit = rng.between(1, 1 << rng.between(1, 12))
  expect solve(level, limit) == plain.solve(level, limit)
}

test "a search that's cut short is never called hopeless" (seed: u64, limit: u8) {
  var rng = random.new(seed)
  level = model.random_level(edit rng, max_length: 4)
  match solve(level, Int(limit % 16) + 1) {
    :undecided(count) => expect count > limit % 16 + 1
    verdict => expect verdict == solve(level)
  }
}

test "a level that starts sorted needs no moves" {
  expect solve(drawing.parse("+---+\n|(o)|\n+---+")) == :solvable([])
}

test "a large seed at a slot can make a level hopeless" {
  rim = "+---+---+---+---+"
  expect solve(drawing.parse("{rim}\n|( ):[ ]  o   O |\n{rim}")) == :solvable([:left])
  expect solve(drawing.parse("{rim}\n|( ):[ ]  O   o |\n{rim}")) == :hopeless(2)
}

// It's only past 10,000 positions that a round has several batches.
test "a search that's shared out gives the plain one's answers" {
  set_time_limit(120s)
  var level = drawing.parse(crowded), search = plain.Search.new(level.tray, level.seeds)
  while search.positions.size <= 24_000 { search.advance() }
  expect solve(level, 24_000) == :undecided(search.positions.size)

  // These cups are under a position that's expanded, one that's still waiting, and the very last.
  for index in [13_000, 22_000, search.positions.size - 1] {
    level.cups = search.positions[index]
    expect solve(level, 24_000) == :solvable(search.moves_to(level.cups))
  }

  count = search.positions.size
  search.advance()
  level.cups = search.positions[count]
  expect solve(level, 24_000) == :undecided(count)
}

const crowded: [u8] = embed "../test/crowded.txt"
