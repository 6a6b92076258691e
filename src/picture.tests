import random
import ./drawing
import ./model

const sample = """
  +---+---+---+
  | o : O     |
  +   +...+---+
  |(O) [ ]|(o)|
  +---+---+---+
  """

fn painted(level: Level, size: (Int, Int)) -> Text {
  var frame = Frame.new(size)
  paint(edit frame, level)
  frame.text().trim_end()
}

test "a level is drawn as large as fits" {
  level = drawing.parse(sample)
  expect painted(level, (25, 9)) == """
    ┏━━━━━━━━━━━━━━━━━━━━━━━┓
    ┃       ┆  ▄▄▄          ┃
    ┃   ●   ┆ █████         ┃
    ┃       ┆  ▀▀▀          ┃
    ┃       ·╌╌╌╌╌╌╌┏━━━━━━━┫
    ┃  ▄▄▄          ┃       ┃
    ┃(█████) [     ]┃(  ●  )┃
    ┃  ▀▀▀          ┃       ┃
    ┗━━━━━━━━━━━━━━━┻━━━━━━━┛
    """

  expect painted(level, (19, 5)) == """
    ┏━━━━━━━━━━━━━━━━━┓
    ┃  ●  ┆ ▐█▌       ┃
    ┃     ·╌╌╌╌╌┏━━━━━┫
    ┃(▐█▌) [   ]┃( ● )┃
    ┗━━━━━━━━━━━┻━━━━━┛
    """

  expect painted(level, (30, 4)) == "Make the window bigger."
}

test "every seed and cup is shown" (seed: u64) {
  var rng = random.new(seed)
  level = model.random_level(edit rng)
  text = painted(level, (49, 17))
  expect text.count("●") == level.seeds.count(:small)
  expect text.count("▐█▌") + text.count("█████") == level.seeds.count(:large)
  expect text.count("(") == level.cups.count(:small) and text.count("[") == level.cups.count(:large)
}
