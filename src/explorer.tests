import random
import ./grid { Direction }
import ./model
import ./plain

// Returns the moves to each position that has been listed, in order.
fn Explorer.all_moves(edit self) -> List<List<Direction>> {
  repeats = Set.of(@survey().repeats)
  firsts = List.filled_by(@lineage.listed, at => at).filter(at => not repeats.has(at))
  firsts.map(at => @lineage.moves_to(at))
}

test "it finds the model's positions, each by a shortest way" (seed: u64) {
  var rng = random.new(seed)
  level = model.random_level(edit rng, max_length: 4)
  var explorer = Explorer.new(level, 0)
  while not explorer.is_finished() { explorer.advance(1000) }

  var distances = model.distances(level.tray, level.seeds)
  expect explorer.least_count() == distances.size
  for moves in explorer.all_moves() {
    var played = copy level
    for direction in moves { played.tilt(direction) }
    expect distances.swap_remove(played.seeds) == moves.size
  }

  expect distances.is_empty()
}

test "it finds the plain search's positions in the same order, by the same moves" (seed: u64) {
  var rng = random.new(seed)
  level = plain.roomy_level(edit rng)
  enough = 1 << rng.between(4, 11)
  var explorer = Explorer.new(level, enough)
  while not explorer.is_finished() and explorer.lineage.listed < enough {
    explorer.advance(rng.below(enough))
  }

  found = explorer.all_moves()
  expect explorer.least_count() <= found.size
  var search = plain.Search.new(level.tray, level.seeds)
  while search.positions.size < found.size and not search.is_finished() { search.advance() }
  expect found == search.positions.first_items(found.size).map(it => search.moves_to(it))
}
