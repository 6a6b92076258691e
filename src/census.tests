import random
import ./grid { Direction }
import ./model
import ./plain

test "it counts the plain search's positions, and never claims more" (seed: u64, is_roomy: Bool) {
  var rng = random.new(seed)
  level = if is_roomy { plain.roomy_level(edit rng) } else { model.random_level(edit rng) }
  goal = rng.below(1 << rng.between(1, 11))
  var census = Census.new(level.tray, level.seeds, goal)
  census.count_past(goal)

  var search = plain.Search.new(level.tray, level.seeds)
  while not search.is_finished() and search.positions.size <= census.least_count() {
    search.advance()
  }

  if census.is_finished() {
    expect search.is_finished() and census.least_count() == search.positions.size
  } else {
    expect goal < census.least_count() <= search.positions.size
  }
}

test "it finds the plain search's positions in the same order, by the same moves" (seed: u64) {
  var rng = random.new(seed)
  level = plain.roomy_level(edit rng)
  enough = 1 << rng.between(4, 11)
  var census = Census.new(level.tray, level.seeds, 0), found = Map<Layer, List<Direction>>()
  found[level.seeds] = []
  while not census.is_finished() and found.size < enough {
    earlier = copy found
    census.each_farthest((listing, end) => {
      (position, moves) = (swing.position_of(end), census.lineage.moves_to(listing))
      expect census.is_repeat(end) == earlier.has(position) and moves.size == census.tilts
      if not found.has(position) { found[position] = moves }
    })

    census.add_a_tilt()
  }

  var search = plain.Search.new(level.tray, level.seeds)
  while search.positions.size < found.size and not search.is_finished() { search.advance() }
  expect found.keys() == search.positions.first_items(found.size)
  for position, moves in found { expect moves == search.moves_to(position) }
}
