import random
import ./model

test "it finds the model's positions, each by a shortest way" (seed: u64) {
  var rng = random.new(seed)
  level = model.random_level(edit rng, max_length: 4)
  var explorer = Explorer.new(level.tray, level.seeds)
  while not explorer.is_finished() { explorer.advance() }

  distances = model.distances(level.tray, level.seeds)
  expect explorer.found.items.size == distances.size
  for index, position in explorer.found.items {
    expect distances.get(position) == explorer.moves_to(index).size
  }
}
