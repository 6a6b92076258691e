// Runs the command that was asked for, and reports its failure. The commands are in src/commands.
import cli
import cores
import io
import ./book_file { MayHaveChanged, NameTaken }
import ./commands/command_line { Command, Numbered, Options }
import ./commands/exit
import ./commands/full_screen { TerminalError }
import ./commands/levels
import ./commands/scorebook
import ./commands/sitting
import ./commands/workbench
import ./level_file
import ./text_file { FileError }

fn run(command: Command) -> u8 {
  // Whatever file is named, no more than a megabyte of it is taken into memory.
  claim before io.read(_, max_bytes) { max_bytes <= 1 << 20 }
  claim before io.update(_, max_bytes, _, _) { max_bytes <= 1 << 20 }
  claim never uses files except [io.read, io.update, io.stat]

  match command {
    :play(options) => sitting.play_numbered(options)
    :challenge(file, options) => sitting.play_challenge(level_file.read(file.path()), options)
    :make(file) => workbench.make_level(file)
    :generate(pick) => levels.print_level(pick)
    :solve(file, options) => levels.print_solution(level_file.read(file.path()), options.limit)
    :enter(tilts, options) => scorebook.enter_solution(tilts, options)
    :scores(options) => scorebook.print_scores(options)
    :rename(options) => scorebook.rename_player(options)
  }
}

fn main() -> u8 {
  // Much of a search's time would otherwise go on faults of fresh memory.
  cores.use_huge_pages()
  options = cli.read<Options>("seedtray") catch e { return cli.report(e) }
  run(options.command else :play(Numbered {})) catch e {
    message: LogLine = match e {
      TerminalError(failure) => failure.message
      FileError(failure) => failure.message()
      MayHaveChanged(failure) => failure.message()
      NameTaken(failure) => failure.message()
      io.Error(failure) => "{failure}"
    }

    io.report(exit.error, "seedtray: {message}")
  }
}
