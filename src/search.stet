// Searches for a level's shortest solution.
import ./explorer { Explorer }
import ./grid { Direction }
import ./level { Level, is_sorted }

// How many positions a search may find before it gives up. They're numbered in 32 bits.
pub type Limit = Int where 1 <= it <= 1_000_000_000

// This many take under a second, and about 200 MB.
pub const usual_limit: Limit = 4_000_000

pub type Verdict =
  | solvable(List<Direction>)
  // Every position that can be reached was tried, and this is how many there are.
  | hopeless(Size)
  // The search gave up after this many positions, so there may or may not be a solution.
  | undecided(Size)

pub fn solve(level: Level, limit: Limit = usual_limit) -> Verdict {
  var explorer = Explorer.new(level.tray, level.seeds), checked: Size = 0
  loop {
    for index in checked..explorer.found.items.size {
      if is_sorted(explorer.found.items[index], level.cups) {
        moves = explorer.moves_to(index)
        if not is_solution(level, moves) { panic("the search's solution doesn't work") }
        return :solvable(moves)
      }
    }

    checked = explorer.found.items.size
    if explorer.is_finished() { return :hopeless(checked) }
    if checked > limit { return :undecided(checked) }
    explorer.advance()
  }
}

// Plays the moves, as a player would.
pub fn is_solution(level: Level, moves: [Direction]) -> Bool {
  var played = copy level
  for direction in moves { played.tilt(direction) }
  played.is_solved()
}
