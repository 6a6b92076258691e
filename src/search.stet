// Searches for a level's shortest solution.
part lemmas/search, lemmas/small_levels

import ./explorer { Explorer }
import ./grid { Direction, Layer }
import ./key_set { Key }
import ./level { Level, is_inside, is_sorted }
import ./listings { brood_of, end_of, horizon, is_first_win, is_listing, listed_after, swing_of }
import ./swing { end_at, far_way, is_along_columns, near_way }
import ./tilt { is_full, is_vertical, tilted }

// How many positions a search may find before it gives up. They're numbered in 32 bits.
pub type Limit = Int where 1 <= it <= 1_000_000_000

// This many take about 50 ms on four cores, and 80 MB.
pub const usual_limit: Limit = 4_000_000

// The search aims this far past its limit, to be sure of finishing the step that crosses it.
const margin = 256

// If the exact count shows that a search stopped short of its limit, its goal grows by one part in
// this many. Small steps would repeat the count, and large ones overshoot. It only affects speed.
const goal_parts = 16

pub type Verdict =
  | solvable(List<Direction>)
  // Every position that can be reached was tried, and this is how many there are.
  | hopeless(Size)
  // The search gave up after this many positions, so there may or may not be a solution.
  | undecided(Size)

pub fn solve(level: Level, limit: Limit = usual_limit) -> Verdict {
  // A solution wins, and no shorter one does.
  claim if result is :solvable(moves) { wins(level, moves) and takes_at_least(level, moves.size) }

  // Hopeless means that no moves can win, however many there are.
  claim if result is :hopeless(_) { is_hopeless(level) }

  claim if result is :undecided(count) { count > limit }
  claim if is_small(level) and limit >= usual_limit { result is not :undecided(_) }

  var explorer = Explorer.new(level, limit), goal = limit + margin
  loop {
    // It has just what the search in listings.stet does, which the lemmas below are about.
    invariant explorer.level == level and explorer.is_right()

    while explorer.first_win is none and not explorer.is_finished() {
      room = Size.of(goal - explorer.likely_count()) else break
      explorer.advance(room + margin)
    }

    // These two are well inside the limit, so there's no need to work out just where it falls.
    if explorer.first_win is some(win) and win < limit { return solution(level, explorer, win) }
    if explorer.first_win is none and explorer.is_finished() and explorer.least_count() <= limit {
      proof a_finished_search_is_complete(level, explorer.lineage.listed)
      return :hopeless(explorer.least_count())
    }

    survey = explorer.survey()
    cutoff = explorer.lineage.cutoff(survey.repeats, limit)
    if survey.first_win is some(win) and win < (cutoff?.listings else explorer.lineage.listed) {
      return solution(level, explorer, win)
    }

    proof if is_small(level) {
      small_levels_list_little(level, explorer.lineage.broods.size)
    }

    if cutoff is some(reached) { return :undecided(reached.positions) }
    goal += goal / goal_parts
  }
}

fn solution(level: Level, explorer: Explorer, win: Size) -> Verdict {
  proved require explorer.lineage.is_of(level) and is_first_win(level, 0, win, none)
  claim result is :solvable(moves) and wins(level, moves) and takes_at_least(level, moves.size)

  moves = explorer.lineage.moves_to(win)
  if not is_solution(level, moves) { panic("the search's solution doesn't work") }
  proof the_first_win_is_nearest(level, win, moves.size)
  :solvable(moves)
}

// Plays the moves, as a player would.
pub fn is_solution(level: Level, moves: [Direction]) -> Bool {
  claim result == wins(level, moves)

  var played = copy level
  for at, direction in moves {
    invariant played.seeds == seeds_after(level, moves[..at])

    played.tilt(direction)
  }

  played.is_solved()
}

pub spec fn wins(level: Level, moves: [Direction]) -> Bool {
  is_sorted(seeds_after(level, moves), level.cups)
}

// No fewer tilts can win.
pub spec fn takes_at_least(level: Level, tilts: Int) -> Bool {
  every moves: List<Direction> { moves.size >= tilts or not wins(level, moves) }
}

pub spec fn is_hopeless(level: Level) -> Bool {
  every moves: Moves { not wins(level, moves.ways) }
}

// A search of this very position gives up after this many. It's written with `returns`, or else a
// type that claimed it would have every other proof assume that searches end.
pub spec fn gives_up(level: Level, limit: Limit, count: Int) -> Bool {
  if solve(level, limit) returns verdict { verdict is :undecided(tried) and tried == count }
}

// These may be any number of tilts, even more than a List could hold.
spec data Moves { ways: List<Direction> }

// Its seeds are in a position that some search of its tray listed, and that search finished in
// under a quarter of the usual limit.
pub spec fn is_small(level: Level) -> Bool {
  opaque
  any other: Level {
    other.tray == level.tray
      and any listed in 0..usual_limit / 4 { is_within(level, other, listed) }
  }
}

pub spec fn after_a_tilt(level: Level, way: Direction) -> Level {
  Level { ..level, seeds: tilted(level.tray, level.seeds, way) }
}

pub spec fn seeds_after(level: Level, moves: [Direction]) -> Layer {
  last = moves.last() else return level.seeds
  tilted(level.tray, seeds_after(level, moves[..moves.size - 1]), last)
}
