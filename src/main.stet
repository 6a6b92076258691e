// The command line, and all that touches files or the terminal.
import cli
import io
import ./drawing
import ./generate { LevelNumber }
import ./level { Level }
import ./search

// Tilt a tray to sort its seeds into their cups.
data Options { command: Command }

type Command =
  | generate(Pick)                // print a numbered level
  | solve(file: cli.File, Solve)  // print a shortest solution to a level

data Pick {
  level: LevelNumber = 1,  // the level's number, which sets how hard it is
  set: Int = 1,            // any other number gives a different set of levels
}

data Solve {
  limit: search.Limit = search.usual_limit,  // give up after this many positions
}

Options is cli.Cli { command as "COMMAND" }
Pick is cli.Cli { level as "--level N", set as "--set N" }
Solve is cli.Cli { limit as "--limit N" }

const exit_hopeless: u8 = 1
const exit_error: u8 = 2
const exit_undecided: u8 = 3

type Failure { message: LogLine }

fn read_level(path: Path) -> Level {
  drawing.parse(io.read(path)) catch drawing.ParseError(e) {
    fail Failure { message: "{path.display()}, line {e.line_number}: {e.problem.message}" }
  }
}

fn print_solution(level: Level, limit: search.Limit) -> u8 {
  match search.solve(level, limit) {
    :solvable([]) => Console.print("Every seed is already in its cup.")
    :solvable(moves) => {
      names = moves.map(direction => direction.name).join(" ")
      Console.print("Solved in {moves.size.with_noun("tilt", "tilts")}: {names}")
    }
    :hopeless(count) => {
      Console.print(
        "Hopeless. Positions that can be reached: {count.with_commas()}. None is a win."
      )
      return exit_hopeless
    }
    :undecided(count) => {
      Console.print("Not sure. Positions tried: {count.with_commas()}. A higher --limit may tell.")
      return exit_undecided
    }
  }

  0
}

fn run(command: Command) -> u8 {
  match command {
    :generate(pick) => {
      io.write_stdout(drawing.draw(generate.generate(pick.set, pick.level).level))
      0
    }
    :solve(file, options) => print_solution(read_level(file.path()), options.limit)
  }
}

fn main() -> u8 {
  options = cli.read<Options>("seedtray") catch e { return cli.report(e) }
  run(options.command) catch e {
    match e {
      Failure(failure) => io.report(exit_error, "seedtray: {failure.message}")
      io.Error(reason) => io.report(exit_error, "seedtray: {reason}")
    }
  }
}
