// The command line, and taking over the terminal.
import cli
import cores
import io
import screen_io { ScreenIo }
import terminal
import extra/term_ui as ui
import ./book_file { BookFile }
import ./commands/command_line { Challenge, Command, Numbered, Options }
import ./commands/exit
import ./commands/levels
import ./commands/scorebook
import ./draft
import ./drawing
import ./editor { Editor }
import ./generate { LevelNumber }
import ./layout
import ./level { Level }
import ./level_file { LevelFile }
import ./play { Play }
import ./score { Place, Player }
import ./scorekeeper { Scorekeeper }
import ./shell
import ./standings
import ./text_file { FileError }
import ./tour { Tour }

// How long the program has to finish after a signal such as SIGTERM.
const time_to_stop = 5s

const save_interval = 250ms

// How long the last try at saving a best may wait for its turn.
const wait_on_leaving = 2s

type Failure { message: LogLine }

// Runs the view until the player leaves, puts the terminal back, and returns the exit code.
fn run_on_screen<S: Copy + Owned>(
  edit state: S,
  view: concurrent fn(edit S, edit ui.ViewProvider),
) -> u8 {
  (ending, received) = terminal.full_screen(time_to_stop, screen => with ScreenIo = screen.io() {
    ui.run(edit state, ui.Options { uses_mouse: false, uses_alt: false }, view)
  }) catch e {
    fail Failure { message: "can't use the terminal: {e}" }
  }

  // This takes effect when main returns.
  if received is some(signal) { Signals.exit_with_signal(signal) }
  if ending is :quit { 0 } else { exit.interrupted }
}

// A game on the screen, which has a scorekeeper if there's a book.
type Sitting<G> { game: G, keeper: Scorekeeper? }

fn open_book(book: cli.File?) -> BookFile? { BookFile.open((try book).path()) }

fn keeper_for(take file: BookFile?, player: Player?, place: Place) -> Scorekeeper? {
  Scorekeeper.new(try file, try player, place)
}

// Prints any bests that aren't in the book after one more try. Returns true if they're all there.
fn Sitting.save_or_print(edit self) -> Bool {
  edit keeper = @keeper else return true
  losses = keeper.leave(wait_on_leaving)
  for loss in losses {
    for line in loss.lines { Console.print(line) }
    Log.line("seedtray: {loss.message}")
  }

  losses.is_empty()
}

fn first_level(options: Numbered, file: BookFile?) -> LevelNumber {
  if options.level is some(number) { return number }
  (some(opened), some(player)) = (file, options.player) else return 1
  standings.first_unwon(opened.book, player, options.set)
}

// Returns the options that name the book and the player, for pasting into a shell.
fn book_options(options: Numbered) -> Text {
  (some(book), some(player)) = (options.book, options.player) else return ""
  " --book {shell.file_argument(book.text())} --player {player}"
}

fn play_numbered(options: Numbered) -> u8 {
  file = open_book(options.book)
  game = Tour.new(options.set, first_level(options, file))
  var sitting = Sitting { keeper: keeper_for(file, options.player, game.place()), game }
  exit_code = run_on_screen(
    edit sitting,
    (edit state, edit provider) => with ui.View = edit provider {
      tour.show(edit state.game, state.keeper?.card())
      if edit state.keeper is some(keeper) { keeper.watch(state.game.place(), state.game.current) }
    },
  ) catch failure {
    _ = sitting.save_or_print()
    fail failure
  }

  Console.print("To carry on: seedtray play {sitting.game.bookmark()}{book_options(options)}")
  if sitting.save_or_print() { exit_code } else { exit.error }
}

fn play_challenge(level: Level, options: Challenge) -> u8 {
  var sitting = Sitting {
    game: Play.new("Challenge", level),
    keeper: keeper_for(open_book(options.book), options.player, :challenge(level)),
  }

  exit_code = run_on_screen(
    edit sitting,
    (edit state, edit provider) => with ui.View = edit provider {
      if layout.is_letter_pressed('q') { ui.quit() }
      play.show(edit state.game, [("q", "quit")], state.keeper?.card())
      if edit state.keeper is some(keeper) { keeper.watch(:challenge(level), state.game) }
    },
  ) catch failure {
    _ = sitting.save_or_print()
    fail failure
  }

  if sitting.save_or_print() { exit_code } else { exit.error }
}

type Workbench { editor: Editor, file: LevelFile }

fn Workbench.autosave(edit self) {
  if ui.every("save", save_interval) { @try_to_save() }

  // Ctrl-Z stops the timer, and the maker may go on to send the file.
  ui.intercept_keys(event => {
    if event is :key(:char('z'), :ctrl) { @try_to_save() }
    false
  })
}

// Editing goes on after a save fails, and the save is tried again.
fn Workbench.try_to_save(edit self) {
  @editor.save_problem = none
  @file.save(@editor.draft.level) catch e { @editor.save_problem = e }
}

fn Workbench.save_or_print(edit self) {
  @file.save(@editor.draft.level) catch e {
    Console.print(drawing.draw(@editor.draft.level).trim_end())
    fail Failure { message: "the level isn't saved, so it's printed above: {e.message()}" }
  }
}

fn make_level(named: cli.File) -> u8 {
  file = LevelFile.open(named.path(), draft.blank_level())
  var bench = Workbench { editor: Editor.new(named.text(), file.level), file }
  exit_code = run_on_screen(
    edit bench,
    (edit state, edit provider) => with ui.View = edit provider {
      state.autosave()
      editor.show(edit state.editor)
    },
  ) catch failure {
    bench.save_or_print()
    fail failure
  }

  bench.save_or_print()
  exit_code
}

fn run(command: Command) -> u8 {
  // Whatever file is named, no more than a megabyte of it is taken into memory.
  claim before io.read(_, max_bytes) { max_bytes <= 1 << 20 }
  claim before io.update(_, max_bytes, _, _) { max_bytes <= 1 << 20 }
  claim never uses files except [io.read, io.update, io.stat]

  match command {
    :play(options) => play_numbered(options)
    :challenge(file, options) => play_challenge(level_file.read(file.path()), options)
    :make(file) => make_level(file)
    :generate(pick) => levels.print_level(pick)
    :solve(file, options) => levels.print_solution(level_file.read(file.path()), options.limit)
    :enter(tilts, options) => scorebook.enter_solution(tilts, options)
    :scores(options) => scorebook.print_scores(options)
    :rename(options) => scorebook.rename_player(options)
  }
}

fn main() -> u8 {
  // Much of a search's time would otherwise go on faults of fresh memory.
  cores.use_huge_pages()
  options = cli.read<Options>("seedtray") catch e { return cli.report(e) }
  run(options.command else :play(Numbered {})) catch e {
    match e {
      Failure(failure) => io.report(exit.error, "seedtray: {failure.message}")
      book_file.MayHaveChanged(failure) => io.report(exit.error, "seedtray: {failure.message()}")
      FileError(failure) => io.report(exit.error, "seedtray: {failure.message()}")
      book_file.NameTaken(taken) => io.report(
        exit.error,
        "seedtray: {taken.player} is in the book already. If they're one child, add --merge.",
      )
      io.Error(reason) => io.report(exit.error, "seedtray: {reason}")
    }
  }
}
