// play and challenge.
import cli
import extra/term_ui as ui
import ../book_file { BookFile }
import ../generate { LevelNumber }
import ../layout
import ../level { Level }
import ../play { Card, Play }
import ../score { Place, Player }
import ../scorekeeper { Scorekeeper }
import ../shell
import ../standings
import ../tour { Tour }
import ./command_line { Challenge, Numbered }
import ./exit
import ./full_screen

// How long the last try at saving a best may wait for its turn.
const wait_on_leaving = 2s

pub fn play_numbered(options: Numbered) -> u8 {
  file = open_book(options.book)
  levels = Tour.new(options.set, first_level(options, file))
  Sitting.new(:numbered(levels, book_options(options)), file, options.player).run()
}

pub fn play_challenge(level: Level, options: Challenge) -> u8 {
  course = Course.challenge(level, Play.new("Challenge", level))
  Sitting.new(course, open_book(options.book), options.player).run()
}

fn open_book(book: cli.File?) -> BookFile? { BookFile.open((try book).path()) }

fn first_level(options: Numbered, file: BookFile?) -> LevelNumber {
  if options.level is some(number) { return number }
  (some(opened), some(player)) = (file, options.player) else return 1
  standings.first_unwon(opened.book, player, options.set)
}

// Returns the options that name the book and the player, for pasting into a shell.
fn book_options(options: Numbered) -> Text {
  (some(book), some(player)) = (options.book, options.player) else return ""
  " --book {shell.file_argument(book.text())} --player {player}"
}

// What's being played.
type Course = numbered(Tour, book_options: Text) | challenge(Level, Play)

fn Course.place(self) -> Place {
  match self {
    :numbered(levels, _) => levels.place()
    :challenge(level, _) => :challenge(level)
  }
}

fn Course.current(self) -> read Play {
  match self {
    :numbered(levels, _) => levels.current
    :challenge(_, game) => game
  }
}

fn Course.show(edit self, card: Card?) {
  match edit self {
    :numbered(levels, _) => tour.show(edit levels, card)
    :challenge(_, game) => {
      if layout.is_letter_pressed('q') { ui.quit() }
      play.show(edit game, [("q", "quit")], card)
    }
  }
}

// A game on the screen, which has a scorekeeper if there's a book.
type Sitting { course: Course, keeper: Scorekeeper? }

fn Sitting.new(take course: Course, take file: BookFile?, player: Player?) -> Sitting {
  Sitting { keeper: keeper_for(file, player, course.place()), course }
}

fn keeper_for(take file: BookFile?, player: Player?, place: Place) -> Scorekeeper? {
  Scorekeeper.new(try file, try player, place)
}

fn Sitting.run(edit self) -> u8 {
  ending = full_screen.run(edit self, (edit state, edit provider) => with ui.View = edit provider {
    state.course.show(state.keeper?.card())
    if edit state.keeper is some(keeper) {
      keeper.watch(state.course.place(), state.course.current())
    }
  })

  if @course is :numbered(levels, book_options) and ending is not :failed(_) {
    Console.print("To carry on: seedtray play {levels.bookmark()}{book_options}")
  }

  is_saved = @save_or_print()
  exit_code = ending.exit_code()
  if is_saved { exit_code } else { exit.error }
}

// Prints any bests that aren't in the book after one more try. Returns true if they're all there.
fn Sitting.save_or_print(edit self) -> Bool {
  edit keeper = @keeper else return true
  losses = keeper.leave(wait_on_leaving)
  for loss in losses {
    for line in loss.lines { Console.print(line) }
    Log.line("seedtray: {loss.message}")
  }

  losses.is_empty()
}
