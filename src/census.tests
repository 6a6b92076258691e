import random
import ./model
import ./plain

test "it counts the plain search's positions, and never claims more" (seed: u64, is_roomy: Bool) {
  var rng = random.new(seed)
  level = if is_roomy { plain.roomy_level(edit rng) } else { model.random_level(edit rng) }
  goal = rng.below(1 << rng.between(1, 11))
  var census = Census.new(level.tray, level.seeds, goal)
  census.count_past(goal)

  var search = plain.Search.new(level.tray, level.seeds)
  while not search.is_finished() and search.positions.size <= census.least_count() {
    search.advance()
  }

  if census.is_finished() {
    expect search.is_finished() and census.least_count() == search.positions.size
  } else {
    expect goal < census.least_count() <= search.positions.size
  }
}
