// generate and solve.
import io
import ../drawing
import ../generate
import ../layout
import ../level { Level }
import ../search
import ./command_line { Pick }
import ./exit

pub fn print_level(pick: Pick) -> u8 {
  io.write_stdout(drawing.draw(generate.generate(pick.set, pick.level).level))
  0
}

pub fn print_solution(level: Level, limit: search.Limit) -> u8 {
  (exit_code, answer): (u8, Text) = match search.solve(level, limit) {
    :solvable([]) => (0, "Every seed is already in its cup.")
    :solvable(moves) => {
      names = moves.map(direction => direction.name).join(" ")
      (0, "Solved in {layout.tilts(moves.size)}: {names}")
    }
    :hopeless(count) => (
      exit.hopeless,
      "Hopeless. Positions that can be reached: {count.with_commas()}. None is a win.",
    )
    :undecided(count) => (
      exit.undecided,
      "Not sure. Positions tried: {count.with_commas()}. A higher --limit may tell.",
    )
  }

  io.write_stdout("{answer}\n")
  exit_code
}
