// play and challenge.
import cli
import extra/term_ui as ui
import ../book_file { BookFile }
import ../generate { LevelNumber }
import ../layout
import ../level { Level }
import ../play { Play }
import ../score { Place, Player }
import ../scorekeeper { Scorekeeper }
import ../shell
import ../standings
import ../tour { Tour }
import ./command_line { Challenge, Numbered }
import ./exit
import ./full_screen

// How long the last try at saving a best may wait for its turn.
const wait_on_leaving = 2s

// A game on the screen, which has a scorekeeper if there's a book.
type Sitting<G> { game: G, keeper: Scorekeeper? }

fn open_book(book: cli.File?) -> BookFile? { BookFile.open((try book).path()) }

fn keeper_for(take file: BookFile?, player: Player?, place: Place) -> Scorekeeper? {
  Scorekeeper.new(try file, try player, place)
}

// Prints any bests that aren't in the book after one more try. Returns true if they're all there.
fn Sitting.save_or_print(edit self) -> Bool {
  edit keeper = @keeper else return true
  losses = keeper.leave(wait_on_leaving)
  for loss in losses {
    for line in loss.lines { Console.print(line) }
    Log.line("seedtray: {loss.message}")
  }

  losses.is_empty()
}

fn first_level(options: Numbered, file: BookFile?) -> LevelNumber {
  if options.level is some(number) { return number }
  (some(opened), some(player)) = (file, options.player) else return 1
  standings.first_unwon(opened.book, player, options.set)
}

// Returns the options that name the book and the player, for pasting into a shell.
fn book_options(options: Numbered) -> Text {
  (some(book), some(player)) = (options.book, options.player) else return ""
  " --book {shell.file_argument(book.text())} --player {player}"
}

pub fn play_numbered(options: Numbered) -> u8 {
  file = open_book(options.book)
  game = Tour.new(options.set, first_level(options, file))
  var sitting = Sitting { keeper: keeper_for(file, options.player, game.place()), game }
  exit_code = full_screen.run(
    edit sitting,
    (edit state, edit provider) => with ui.View = edit provider {
      tour.show(edit state.game, state.keeper?.card())
      if edit state.keeper is some(keeper) { keeper.watch(state.game.place(), state.game.current) }
    },
  ) catch failure {
    _ = sitting.save_or_print()
    fail failure
  }

  Console.print("To carry on: seedtray play {sitting.game.bookmark()}{book_options(options)}")
  if sitting.save_or_print() { exit_code } else { exit.error }
}

pub fn play_challenge(level: Level, options: Challenge) -> u8 {
  var sitting = Sitting {
    game: Play.new("Challenge", level),
    keeper: keeper_for(open_book(options.book), options.player, :challenge(level)),
  }

  exit_code = full_screen.run(
    edit sitting,
    (edit state, edit provider) => with ui.View = edit provider {
      if layout.is_letter_pressed('q') { ui.quit() }
      play.show(edit state.game, [("q", "quit")], state.keeper?.card())
      if edit state.keeper is some(keeper) { keeper.watch(:challenge(level), state.game) }
    },
  ) catch failure {
    _ = sitting.save_or_print()
    fail failure
  }

  if sitting.save_or_print() { exit_code } else { exit.error }
}
