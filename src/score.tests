import random
import ./drawing
import ./model
import ./samples { player }

const corner = """
  +---+---+---+
  |( ): O   o |
  +---+   +   +
  |[ ]        |
  +---+---+---+
  """

fn judged(level: Level, manner: Manner, tilts: List<Direction>) -> Win? {
  place = Place.challenge(level)
  Referee.new(place).judge(Entry { player: player("Ann"), place, manner, tilts })
}

test "a name is 1 to 16 ASCII letters or digits, in any case" {
  expect Player.named("zEd9")?.name == "ZED9" and Player.named("7")?.name == "7"
  expect Player.named("a".repeat(16)) is not none
  expect Player.named(each("", "a".repeat(17), "Ann B", "Zoë", "a,b", "a_b", "ann\n")) is none
}

test "a win earns one star with a hint, three if it's shortest, and otherwise two" {
  level = drawing.parse(corner)
  shortest: List<Direction> = [:down, :left, :up, :left]
  expect judged(level, :alone, shortest)?.score == Score { stars: 3, tilts: 4 }
  expect judged(level, :hinted, shortest)?.score == Score { stars: 1, tilts: 4 }
  expect judged(level, :alone, [:down, :left, :up, :right, :left])?.score
    == Score { stars: 2, tilts: 5 }
  expect judged(level, :alone, shortest[..3]) is none
}

test "a level that starts solved can't be won" {
  level = drawing.parse("+---+---+\n|(o)    |\n+---+---+")
  expect judged(level, :alone, []) is none and judged(level, :alone, [:right, :left]) is none
}

test "a win of one level isn't a win of another, even with the same drawing" {
  place = Place.numbered(1, 1)
  entry = Entry { player: player("Ann"), place, manner: :alone, tilts: [:left, :up] }
  expect Referee.new(place).judge(entry)?.score == Score { stars: 3, tilts: 2 }
  expect Referee.new(:challenge(generate.generate(1, 1).level)).judge(entry) is none
}

test "stars come before tilts, and an equal score isn't better" {
  expect Score { stars: 2, tilts: 9 }.beats(Score { stars: 1, tilts: 4 })
  expect not Score { stars: 1, tilts: 4 }.beats(Score { stars: 2, tilts: 9 })
  expect Score { stars: 2, tilts: 5 }.beats(Score { stars: 2, tilts: 6 })
  expect not Score { stars: 2, tilts: 5 }.beats(Score { stars: 2, tilts: 5 })
}

test "a win is judged as the slow model would" (seed: u64, manner: Manner) {
  var rng = random.new(seed)
  start = model.random_level(edit rng, max_length: 3)
  tilts = List.filled_by(rng.below(10), _ => Direction.all[rng.below(4)])

  // The cups go where some of the tilts leave the seeds, or else anywhere.
  var cups = start.seeds
  for direction in tilts[..rng.between(0, tilts.size)] {
    cups = model.tilt(start.tray, cups, direction)
  }

  level = if rng.chance(0.8) { Level { ..start, cups } } else { start }
  win = judged(level, manner, tilts)
  expect win?.entry.tilts == model.winning_tilts(level, tilts)
  if win is some(won) {
    expect won.score.stars == model.stars(level, won.entry.tilts.size, manner == :hinted)
  }
}
