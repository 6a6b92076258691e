import random
import ./level { Level }
import ./model

fn compare_with_model(level: Level) {
  axes = Axes.new(level.tray, level.cups)
  starts = first_ends(level.seeds)
  var swings = [key_set.blank_key; 2], near_ends = [key_set.blank_key; 2]
  var outcomes = [Outcome(0); 2]
  axes.cross(starts, edit swings, edit outcomes)
  axes.find_near_ends(swings, edit near_ends)

  for i, (toward, away) in [(Direction.left, Direction.right), (:up, :down)] {
    near = model.tilt(level.tray, level.seeds, toward)
    far = model.tilt(level.tray, level.seeds, away)
    expect position_of(starts[i]) == level.seeds
    expect (outcomes[i] & u64(win_flag) != 0) == model.is_sorted(level.seeds, level.cups)
    expect (outcomes[i] & u64(near_end) != 0) == (near != level.seeds)
    expect (outcomes[i] & u64(far_end) != 0) == (far != level.seeds)
    expect near == far or (position_of(near_ends[i]), position_of(swings[i])) == (near, far)
  }
}

test "a position leads to the swings that the model's tilts do" (seed: u64, is_won: Bool) {
  var rng = random.new(seed)
  level = model.random_level(edit rng)
  compare_with_model(if is_won { Level { ..level, cups: level.seeds } } else { level })
}

test "tilting many trays, along either axis, matches the model" (seed: u64) {
  var rng = random.new(seed)
  tray = model.random_tray(edit rng)
  positions = List
    .filled_by(rng.below(20), _ => model.random_layer(edit rng, tray))
    .filter(seeds => (seeds.small | seeds.large).count_ones() < 64)
  ways = positions.map(_ => rng.below(2))
  ends = List.filled_by(ways.size, i => first_ends(positions[i])[ways[i]])
  var swings = copy ends, near_ends = copy ends, outcomes = List.filled(ends.size, Outcome(0))
  axes = Axes.new(tray, Layer.empty())
  axes.cross(ends, edit swings, edit outcomes)
  axes.find_near_ends(swings, edit near_ends)
  for i, seeds in positions {
    expect position_of(near_ends[i]) == model.tilt(tray, seeds, Direction.all[2 * ways[i]])
    expect position_of(swings[i]) == model.tilt(tray, seeds, Direction.all[2 * ways[i] + 1])
  }
}

test "a full tray isn't mistaken for its transpose" {
  seeds = Layer.new(0xff, ~u64(0xff))
  cups = each(seeds, transpose_layer(seeds))
  compare_with_model(Level { tray: Tray.new(8, 8), seeds, cups })
}

test "a tilt ends the same, whether or not the opposite one came first" (seed: u64) {
  var rng = random.new(seed)
  Level { tray, seeds, .. } = model.random_level(edit rng)
  for (one, other) in [(Direction.left, Direction.right), (:up, :down)] {
    for (first, second) in [(one, other), (other, one)] {
      expect model.tilt(tray, model.tilt(tray, seeds, first), second)
        == model.tilt(tray, seeds, second)
    }
  }
}
