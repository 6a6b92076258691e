// One attempt at a level, with undo and hints.
import ./grid { Direction, Layer }
import ./level { Level }
import ./search { Limit, is_hopeless, is_small }
import ./tilt { Slope, tilted }

pub type Game {
  // The level with its seeds where they are now.
  pub readonly level: Level,
  // Where the seeds were before each tilt.
  pub readonly past: List<Layer>,
  // The tilts that counted, and haven't been undone.
  pub readonly moves: List<Direction>,
}
  // Each position in the game is one tilt from the one before it.
  claim @moves.size == @past.size and every i in 0..@past.size {
    tilted(@level.tray, @past[i], @moves[i]) == @after(i + 1).seeds
  }
  // Nothing that a player does changes which level it is.
  claim every method { @after(0) == (old self).after(0) }

// The level as it was after this many of the game's tilts.
pub spec fn Game.after(self, tilts: Int) -> Level {
  Level { ..@level, seeds: @past.get(tilts) else @level.seeds }
}

pub type Hint =
  | already_solved
  // This begins a shortest solution, which has that many tilts.
  | tilt(Direction, Size)
  // No win is left. Undoing this many tilts brings one back, and fewer don't.
  | dead_end(Size)
  // No win is left until at least this many tilts are undone. The search gave up there.
  | deep_dead_end(Size)
  // There was no win even at the start.
  | impossible
  // The search gave up after this many positions.
  | unsure(Size)

pub fn Game.new(level: Level) -> Game {
  claim result.level == level and result.past.is_empty()

  Game { level, past: [], moves: [] }
}

// Returns false, and counts no move, if nothing slides. A solved tray stays still, so that one key
// too many doesn't spoil a win.
pub fn Game.tilt(edit self, direction: Direction) -> Bool {
  spec start = old @level
  claim result
    == (not start.is_solved() and tilted(start.tray, start.seeds, direction) != start.seeds)
  claim @level.tray == old @level.tray and @level.cups == old @level.cups
  claim if result {
    @level.seeds == Slope.new(@level.tray, direction).tilt(old @level.seeds)
      and @past == old @past + [old @level.seeds]
      and @moves == old @moves + [direction]
  } else {
    self == old self
  }

  if @level.is_solved() { return false }
  before = @level.seeds
  @level.tilt(direction)
  if @level.seeds == before { return false }
  @past.push(before)
  @moves.push(direction)
  prove tilted(@level.tray, before, direction) == @level.seeds
  true
}

// Returns false if there's nothing to undo.
pub fn Game.undo(edit self) -> Bool {
  spec tilts = old @past.size
  claim result == (tilts > 0)
  claim @level == (old self).after(tilts - 1) and @past == (old @past)[..max(tilts - 1, 0)]
  claim @moves == (old @moves)[..@past.size]

  @level.seeds = @past.pop() else return false
  _ = @moves.pop()
  true
}

pub fn Game.restart(edit self) {
  claim self == Game.new((old self).after(0))

  @level.seeds = @past.first() else return
  @past.clear()
  @moves.clear()
}

// A level that starts solved can't be won.
pub fn Game.is_won(self) -> Bool { @level.is_solved() and not @moves.is_empty() }

pub fn Game.hint(self, limit: Limit = search.usual_limit) -> Hint {
  claim @bears_out(result, limit)

  // It's only vague about how far to undo if a search gave up there.
  claim if result is :deep_dead_end(count) {
    search.solve(@after(@past.size - count), limit) is :undecided(_)
  }

  // In a generated level it's never unsure, even of how far to undo.
  claim if is_small(@after(0)) and limit >= search.usual_limit {
    result is not :unsure(_) | :deep_dead_end(_)
  }

  proof if is_small(@after(0)) { it_stays_small(self, @past.size) }
  match search.solve(@level, limit) {
    :solvable(moves) => :tilt(moves.first() else return :already_solved, moves.size)
    :undecided(count) => :unsure(count)
    :hopeless(_) => {
      first = @first_hopeless(limit)
      if first == 0 { return :impossible }
      count = @past.size - first + 1
      earlier = search.solve(Level { ..@level, seeds: @past[first - 1] }, limit)
      if earlier is :solvable(_) { :dead_end(count) } else { :deep_dead_end(count) }
    }
  }
}

// Says whether what a hint tells the player is true, if its search had this limit.
pub spec fn Game.bears_out(self, hint: Hint, limit: Limit) -> Bool {
  match hint {
    :already_solved => @level.is_solved()
    :tilt(direction, count) => search.takes_at_least(@level, count) and any moves: List<Direction> {
      moves.size == count and moves.first() == direction and search.wins(@level, moves)
    }
    :dead_end(count) => @must_undo(count) and not is_hopeless(@after(@past.size - count))
    :deep_dead_end(count) => @must_undo(count)
    :impossible => is_hopeless(@level) and is_hopeless(@after(0))
    :unsure(count) => search.gives_up(@level, limit, count)
  }
}

// It's hopeless, and stays so if fewer tilts than this are undone.
pub spec fn Game.must_undo(self, count: Int) -> Bool {
  1 <= count <= @past.size
    and is_hopeless(@level)
    and every undone in 0..count { is_hopeless(@after(@past.size - undone)) }
}

// Given that the game is hopeless now, returns how many tilts it took to become so, as far as a
// search can tell. It can bisect, since whatever follows a hopeless position is hopeless too.
fn Game.first_hopeless(self, limit: Limit) -> Size {
  proved require is_hopeless(@level)
  claim result <= @past.size and every tilts in result..=@past.size { is_hopeless(@after(tilts)) }
  claim result == 0 or may_be_won(@after(result - 1), limit)

  var low: Size = 0, high = @past.size
  while low < high {
    // The first hopeless position is from `low` to `high`.
    invariant is_hopeless(@after(high)) and (low == 0 or may_be_won(@after(low - 1), limit))

    middle = (low + high) / 2
    verdict = search.solve(Level { ..@level, seeds: @past[middle] }, limit)
    if verdict is :hopeless(_) { high = middle } else { low = middle + 1 }
  }

  proof no_way_back(self, low, @past.size)
  low
}

// A search doesn't call it hopeless.
spec fn may_be_won(level: Level, limit: Limit) -> Bool {
  search.solve(level, limit) is not :hopeless(_)
}

proof fn no_way_back(game: Game, first: Int, last: Int) {
  require 0 <= first <= last <= game.past.size, is_hopeless(game.after(first))
  decreases last
  claim every tilts in first..=last { is_hopeless(game.after(tilts)) }

  if first < last {
    no_way_back(game, first, last - 1)
    prove every way: Direction { is_hopeless(search.after_a_tilt(game.after(last - 1), way)) } by {
      search.hopeless_stays_hopeless(game.after(last - 1), way)
    }
  }
}

proof fn it_stays_small(game: Game, last: Int) {
  require 0 <= last <= game.past.size, is_small(game.after(0))
  decreases last
  claim every tilts in 0..=last { is_small(game.after(tilts)) }

  if last > 0 {
    it_stays_small(game, last - 1)
    prove every way: Direction { is_small(search.after_a_tilt(game.after(last - 1), way)) } by {
      search.small_stays_small(game.after(last - 1), way)
    }
  }
}

// Undo puts back all that a tilt changed.
pub fn undo_reverses_a_tilt(game: Game, direction: Direction) -> Bool {
  claim result

  var played = copy game
  not played.tilt(direction) or (played.undo() and played == game)
}
