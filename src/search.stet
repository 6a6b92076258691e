// Searches for a level's shortest solution.
import ./explorer { Explorer, leads_into }
import ./grid { Direction, Layer }
import ./level { Level, is_sorted }
import ./tilt { Slope }

// How many positions a search may find before it gives up. They're numbered in 32 bits.
pub type Limit = Int where 1 <= it <= 1_000_000_000

// This many take under a second, and about 200 MB.
pub const usual_limit: Limit = 4_000_000

pub type Verdict =
  | solvable(List<Direction>)
  // Every position that can be reached was tried, and this is how many there are.
  | hopeless(Size)
  // The search gave up after this many positions, so there may or may not be a solution.
  | undecided(Size)

pub fn solve(level: Level, limit: Limit = usual_limit) -> Verdict {
  claim if result is :solvable(moves) { wins(level, moves) }

  // Hopeless means that no moves can win, however many there are.
  claim if result is :hopeless(_) {
    every moves: List<Direction> { not wins(level, moves) }
  }

  claim if result is :undecided(count) { count > limit }

  var explorer = Explorer.new(level.tray, level.seeds), checked: Size = 0
  loop {
    invariant every i in 0..checked { not is_sorted(explorer.found.items[i], level.cups) }

    for index in checked..explorer.found.items.size {
      invariant every i in 0..index { not is_sorted(explorer.found.items[i], level.cups) }

      if is_sorted(explorer.found.items[index], level.cups) {
        moves = explorer.moves_to(index)
        if not is_solution(level, moves) { panic("the search's solution doesn't work") }
        return :solvable(moves)
      }
    }

    checked = explorer.found.items.size
    if explorer.is_finished() {
      prove every moves: List<Direction> {
        explorer.found.items.has(seeds_after(level, moves))
      } by {
        play_stays_inside(explorer.found.items, explorer.slopes, level, moves)
      }

      return :hopeless(checked)
    }

    if checked > limit { return :undecided(checked) }
    explorer.advance()
  }
}

// Plays the moves, as a player would.
pub fn is_solution(level: Level, moves: [Direction]) -> Bool {
  claim result == wins(level, moves)

  var played = copy level
  for at, direction in moves {
    invariant played.seeds == seeds_after(level, moves[..at])

    played.tilt(direction)
  }

  played.is_solved()
}

pub spec fn wins(level: Level, moves: [Direction]) -> Bool {
  is_sorted(seeds_after(level, moves), level.cups)
}

spec fn seeds_after(level: Level, moves: [Direction]) -> Layer {
  last = moves.last() else return level.seeds
  Slope.new(level.tray, last).tilt(seeds_after(level, moves[..moves.size - 1]))
}

// If a list has the start and every tilt of its positions, no game can leave it.
proof fn play_stays_inside(items: [Layer], slopes: [Slope; 4], level: Level, moves: [Direction]) {
  require every direction: Direction { slopes[Int(direction)] == Slope.new(level.tray, direction) }
  require items.has(level.seeds)
  require every position in items { leads_into(items, slopes, position) }
  claim items.has(seeds_after(level, moves))

  if moves.size > 0 {
    play_stays_inside(items, slopes, level, moves[..moves.size - 1])
  }
}
