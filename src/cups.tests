import random
import ./drawing
import ./model

fn untidiness_of(top: Str, between: Str, bottom: Str) -> Int {
  rim = "+---+---+---+"
  level = drawing.parse([rim, top, between, bottom, rim].join("\n"))
  Openings.new(level.tray).untidiness(level.seeds)
}

test "seeds are tidy in two heaps that don't touch" {
  open = "+   +   +   +"
  expect untidiness_of("| o       O |", open, "| o       O |") == 0
  expect untidiness_of("| o   o : O |", open, "| o       O |") == 0
  expect untidiness_of("| o   o   O |", open, "| o       O |") == 1
  expect untidiness_of("| o       O |", "+...+   +---+", "| o       O |") == 2
  expect untidiness_of("| o   O   o |", open, "| O   o   O |") == 5
}

test "the cups are under the tidiest position that takes the wanted tilts" (seed: u64) {
  var rng = random.new(seed)
  level = model.random_level(edit rng, max_length: 4)
  distances = model.distances(level.tray, level.seeds)
  wanted = rng.between(1, 8)
  choice = choose(level.tray, level.seeds, wanted) else {
    expect distances.size == 1
    return
  }

  expect choice.solution.size == min(wanted, distances.values().max() else 0)
  expect distances.get(choice.cups) == choice.solution.size
  for position, tilts in distances {
    expect tilts != choice.solution.size
      or Openings.new(level.tray).untidiness(position) >= choice.untidiness
  }

  // A tie goes to the first one found, which is the order that the model has them in.
  candidates = distances.keys().filter(position => distances[position] == choice.solution.size)
  expect choice.cups == candidates.min_by(position => Openings.new(level.tray).untidiness(position))
}

test "the quick bound on untidiness is never too high" (seed: u64) {
  var rng = random.new(seed)
  level = model.random_level(edit rng)
  openings = Openings.new(level.tray)
  expect openings.least_untidiness(level.seeds) <= openings.untidiness(level.seeds)
}
