import random
import ./drawing
import ./model

fn untidiness_of(top: Str, between: Str, bottom: Str) -> Int {
  rim = "+---+---+---+"
  level = drawing.parse([rim, top, between, bottom, rim].join("\n"))
  Openings.new(level.tray).untidiness(level.seeds)
}

test "seeds are tidy in two heaps that don't touch" {
  open = "+   +   +   +"
  expect untidiness_of("| o       O |", open, "| o       O |") == 0
  expect untidiness_of("| o   o : O |", open, "| o       O |") == 0
  expect untidiness_of("| o   o   O |", open, "| o       O |") == 1
  expect untidiness_of("| o       O |", "+...+   +---+", "| o       O |") == 2
  expect untidiness_of("| o   O   o |", open, "| O   o   O |") == 5
}

test "the cups are under a position that takes the stated number of tilts" (seed: u64) {
  var rng = random.new(seed)
  level = model.random_level(edit rng, max_length: 4)
  distances = model.distances(level.tray, level.seeds)
  match choose(level.tray, level.seeds, 3) {
    none => expect distances.size == 1
    some(choice) => expect choice.tilts > 0 and distances.get(choice.cups) == choice.tilts
  }
}
