// Builds the numbered levels. It tries random trays until one makes a good puzzle.
import parallel
import random { Rng }
import ./census { Census }
import ./cups
import ./grid { Direction, Layer, Square }
import ./level { Level }
import ./search
import ./tray { Divider, Length, Tray }

pub type LevelNumber = Int where it >= 1

pub const usual_set = 1

// A level has at most this many positions, so a hint can always finish its search.
const max_positions = 200_000

const attempts_at_once = 4

// A slice of an attempt takes about a tenth of a millisecond.
const positions_per_slice = 8_000

data Recipe {
  width: Length,
  height: Length,
  small: Size,
  large: Size,
  tilts: Size,
  // Many seeds in a large tray seldom end in just two heaps, so those levels are allowed more.
  max_untidiness: Int = 0,
}

// A level is a little harder than the one before it. Those past the end use the last recipe.
const recipes = [
  Recipe { width: 4, height: 3, small: 1, large: 1, tilts: 2 },
  Recipe { width: 4, height: 3, small: 2, large: 1, tilts: 3 },
  Recipe { width: 4, height: 4, small: 2, large: 2, tilts: 4 },
  Recipe { width: 5, height: 4, small: 3, large: 2, tilts: 4 },
  Recipe { width: 5, height: 4, small: 3, large: 2, tilts: 5 },
  Recipe { width: 5, height: 4, small: 4, large: 2, tilts: 6 },
  Recipe { width: 5, height: 5, small: 4, large: 3, tilts: 6 },
  Recipe { width: 6, height: 5, small: 4, large: 3, tilts: 7 },
  Recipe { width: 6, height: 5, small: 5, large: 3, tilts: 8 },
  Recipe { width: 6, height: 6, small: 5, large: 4, tilts: 8 },
  Recipe { width: 7, height: 6, small: 6, large: 4, tilts: 9 },
  Recipe { width: 7, height: 7, small: 6, large: 4, tilts: 10 },
  Recipe { width: 8, height: 7, small: 7, large: 4, tilts: 11, max_untidiness: 1 },
  Recipe { width: 8, height: 8, small: 7, large: 4, tilts: 12, max_untidiness: 1 },
  Recipe { width: 8, height: 8, small: 7, large: 4, tilts: 14, max_untidiness: 1 },
]

fn recipe_for(number: LevelNumber) -> Recipe { recipes[min(number, recipes.size) - 1] }

// In a large tray, most attempts are slow to fail, since they have too many positions.
fn Recipe.is_crowded(self) -> Bool { @width * @height > 50 }

// A level, with one of its shortest solutions.
pub data Puzzle { level: Level, solution: List<Direction> }

// The same set and number always give the same level.
pub fn generate(set: Int, number: LevelNumber) -> Puzzle {
  claim search.wins(result.level, result.solution)

  // That makes sure that its hints are never unsure, as Game.hint claims.
  claim search.is_small(result.level)

  recipe = recipe_for(number)
  var agenda = Agenda { recipe, rng: random.stream(set, number) }
  if recipe.is_crowded() {
    agenda = parallel.work_through(
      agenda,
      at_once: attempts_at_once,
      next: (edit it) => it.next(),
      run: (take attempt) => attempt.continued(recipe),
      finish: (edit it, take attempt) => it.put_back(attempt),
    )
  } else {
    while agenda.next() is some(attempt) { agenda.put_back(attempt.continued(recipe)) }
  }

  (_, puzzle) = agenda.earliest_success else panic("it only stops once it has a level")
  if not search.is_solution(puzzle.level, puzzle.solution) {
    panic("the level's solution doesn't work")
  }

  puzzle
}

// The level is the first attempt that succeeds. Later ones may be started before it has ended, so
// they go a slice at a time, and are dropped once they can't be the first.
type Agenda {
  recipe: Recipe,
  rng: Rng,
  started: Size = 0,
  paused: List<Attempt> = [],
  earliest_success: (Size, Puzzle)? = none,
}
  claim if @earliest_success is some((_, puzzle)) { search.is_small(puzzle.level) }

type Attempt { number: Size, stage: Stage }
  claim @stage.is_right()

type Stage = drawn(Tray, Layer) | counting(Puzzle, Box<Census>) | succeeded(Puzzle) | failed

spec fn Stage.is_right(self) -> Bool {
  match self {
    :counting(puzzle, census) => is_counted_by(puzzle.level, census)
    :succeeded(puzzle) => search.is_small(puzzle.level)
    :drawn(_, _) | :failed => true
  }
}

spec fn is_counted_by(level: Level, census: Census) -> Bool {
  census.is_right() and census.level.tray == level.tray and census.level.seeds == level.seeds
}

fn Agenda.next(edit self) -> Attempt? {
  if @earliest_success is some((winner, _)) { @paused.retain(attempt => attempt.number < winner) }
  if @paused.pop() is some(attempt) { return attempt }
  if @earliest_success is not none { return none }

  tray = random_tray(edit @rng, @recipe)
  seeds = scatter(edit @rng, tray, @recipe)
  @started += 1
  Attempt { number: @started, stage: :drawn(tray, seeds) }
}

fn Agenda.put_back(edit self, take attempt: Attempt) {
  if attempt.stage is :succeeded(puzzle) {
    if @earliest_success is some((winner, _)) and winner < attempt.number { return }
    @earliest_success = (attempt.number, puzzle)
  } else if attempt.stage is not :failed {
    @paused.push(attempt)
  }
}

// Does one slice of an attempt.
fn Attempt.continued(take self, recipe: Recipe) -> Attempt {
  Attempt { number, stage } = take self
  next: Stage = match take stage {
    :drawn(tray, seeds) => propose(tray, seeds, recipe)
    :counting(puzzle, census) => count_more(puzzle, census)
    ended => ended
  }

  Attempt { number, stage: next }
}

fn propose(tray: Tray, seeds: Layer, recipe: Recipe) -> Stage {
  claim result.is_right()

  var census = Box.of(Census.new(tray, seeds, max_positions))
  choice = cups.choose_by(edit census, tray, recipe.tilts) else return :failed
  if choice.untidiness > recipe.max_untidiness { return :failed }
  puzzle = Puzzle { level: Level { tray, seeds, cups: choice.cups }, solution: choice.solution }
  if needs_its_slots(puzzle) { :counting(puzzle, census) } else { :failed }
}

fn count_more(take puzzle: Puzzle, take census: Box<Census>) -> Stage {
  proved require is_counted_by(puzzle.level, census)
  claim result.is_right()

  var counted = census
  counted.count_past(min(counted.least_count() + positions_per_slice, max_positions))
  if counted.least_count() > max_positions { return :failed }
  if not counted.is_finished() { return :counting(puzzle, counted) }
  proof search.a_short_search_is_small(puzzle.level, counted.level, counted.lineage.listed)
  :succeeded(puzzle)
}

// The slots have to both hold a large seed and pass a small one, or they're just decoration.
fn needs_its_slots(puzzle: Puzzle) -> Bool {
  [Divider.open, :wall].all(substitute => {
    var level = copy puzzle.level
    for square in level.tray.squares() {
      for direction in [Direction.right, :down] {
        if level.tray.divider(square, direction) == :slot {
          level.tray.set_divider(square, direction, substitute)
        }
      }
    }

    not search.is_solution(level, puzzle.solution)
  })
}

// Dividers come in straight runs, which look built and make pockets for seeds to gather in.
fn random_tray(edit rng: Rng, recipe: Recipe) -> Tray {
  var tray = Tray.new(recipe.width, recipe.height)
  squares = tray.squares()
  for run in 0..squares.size / 6 + 1 {
    divider: Divider = if run % 2 == 0 { :slot } else { :wall }
    (facing, along) = if rng.below(2) == 0 {
      (Direction.right, Direction.down)
    } else {
      (:down, :right)
    }

    var square = squares[rng.below(squares.size)]
    for _ in 0..rng.between(1, 3) {
      if tray.neighbor(square, facing) is none { break }
      tray.set_divider(square, facing, divider)
      square = tray.neighbor(square, along) else break
    }
  }

  tray
}

fn scatter(edit rng: Rng, tray: Tray, recipe: Recipe) -> Layer {
  var seeds = Layer.empty()
  for i, square in rng.sample(tray.squares(), recipe.small + recipe.large) {
    seeds.set(square, if i < recipe.small { :small } else { :large })
  }

  seeds
}
