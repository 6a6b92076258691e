// Takes over the terminal for a game or the editor.
import screen_io { ScreenIo }
import terminal
import extra/term_ui as ui
import ./exit

// How long the program has to finish after a signal such as SIGTERM.
const time_to_stop = 5s

pub data Failure { message: LogLine }

// Runs the view until the player leaves, puts the terminal back, and returns the exit code.
pub fn run<S: Copy + Owned>(
  edit state: S,
  view: concurrent fn(edit S, edit ui.ViewProvider),
) -> u8 {
  (ending, received) = terminal.full_screen(time_to_stop, screen => with ScreenIo = screen.io() {
    ui.run(edit state, ui.Options { uses_mouse: false, uses_alt: false }, view)
  }) catch e {
    fail Failure { message: "can't use the terminal: {e}" }
  }

  // This takes effect when main returns.
  if received is some(signal) { Signals.exit_with_signal(signal) }
  if ending is :quit { 0 } else { exit.interrupted }
}
