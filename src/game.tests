import random
import ./drawing
import ./generate
import ./model
import ./samples { pitfall }

fn after(moves: [Direction]) -> Game {
  var game = Game.new(drawing.parse(pitfall))
  for direction in moves { _ = game.tilt(direction) }
  game
}

test "a tilt that moves nothing isn't counted, and a solved tray stays still" {
  expect after([:up]) == after([])
  expect after([:left, :right]) == after([:left])
}

test "a game keeps the tilts that counted" {
  var game = after([:up, :down, :down, :up, :left, :right])
  expect game.moves == [:down, :up, :left] and game.is_won()
  expect game.undo() and game.moves == [:down, :up] and not game.is_won()
  expect not Game.new(after([:left]).level).is_won()
}

test "undo and restart go back through the same positions" (seed: u64, moves: List<Direction>) {
  var rng = random.new(seed)
  var game = Game.new(model.random_level(edit rng)), earlier = List<Game>()
  start = copy game
  for direction in moves.first_items(30) {
    before = copy game
    if game.tilt(direction) { earlier.push(before) }
  }

  var restarted = copy game
  restarted.restart()
  expect restarted == start
  for before in reverse earlier { expect game.undo() and game == before }
  expect not game.undo() and game == start
}

test "a hint says which way to tilt, or how far to go back" {
  expect after([]).hint() == :tilt(:left, 1)
  expect after([:left]).hint() == :already_solved
  expect after([:down]).hint() == :tilt(:up, 2)
  expect after([:down, :left]).hint() == :dead_end(1)
  expect after([:down, :left, :right, :left]).hint() == :dead_end(3)
  expect Game.new(after([:down, :left]).level).hint() == :impossible
}

test "a hint whose search didn't finish doesn't say hopeless" {
  expect after([:down, :left]).hint(limit: 1) == :unsure(2)
}

test "a hint only undoes as far as its searches can tell" {
  hopeless = drawing.parse(pitfall.replace("( )", "[ ]"))
  var game = Game.new(hopeless)
  for direction in [Direction.down, :left, :right] { expect game.tilt(direction) }
  expect game.hint() == :impossible and game.hint(limit: 2) == :deep_dead_end(2)
}

test "obeying the hints wins from any position" (set: Int, moves: List<Direction>) {
  var game = Game.new(generate.generate(set, 3).level)
  for direction in moves.first_items(10) { _ = game.tilt(direction) }
  if game.hint() is :dead_end(count) {
    for _ in 0..count {
      expect game.hint() is :dead_end(_)
      expect game.undo()
    }
  }

  if game.hint() is :tilt(_, count) {
    for left in reverse 1..=count {
      :tilt(direction, promised) = game.hint() else panic("the hints ran out")
      expect promised == left and game.tilt(direction)
    }
  }

  expect game.level.is_solved()
}
