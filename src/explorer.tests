import random
import ./model
import ./plain

// Returns the positions that it lists, without repeats, and the moves to each.
fn explore(level: Level, max_listings: Size) -> Map<Layer, List<grid.Direction>> {
  var explorer = Explorer.new(level, max_listings), repeats: List<Size> = [1]
  var found = Map<Layer, List<grid.Direction>>()
  found[level.seeds] = []
  while not explorer.is_finished() {
    earlier = copy found
    for i, position in explorer.waiting() {
      listing = explorer.lineage.broods.size + i
      expect explorer.is_repeat(position) == earlier.has(position)
      if found.has(position) {
        repeats.push(listing)
      } else {
        found[position] = explorer.lineage.moves_to(listing)
      }
    }

    expect explorer.survey().repeats == repeats and explorer.least_count() <= found.size
    if explorer.lineage.listed > max_listings { return found }
    explorer.advance_one_tilt()
  }

  expect explorer.least_count() == found.size
  found
}

test "it finds the model's positions, each by a shortest way" (seed: u64) {
  var rng = random.new(seed)
  level = model.random_level(edit rng, max_length: 4)
  found = explore(level, 1_000_000)
  distances = model.distances(level.tray, level.seeds)
  expect found.size == distances.size
  for position, moves in found { expect distances.get(position) == moves.size }
}

test "it finds the plain search's positions in the same order, by the same moves" (seed: u64) {
  var rng = random.new(seed)
  level = plain.roomy_level(edit rng)
  found = explore(level, 1 << rng.between(4, 12))
  var search = plain.Search.new(level.tray, level.seeds)
  while search.positions.size < found.size and not search.is_finished() { search.advance() }
  expect found.keys() == search.positions.first_items(found.size)
  for position, moves in found { expect moves == search.moves_to(position) }
}
