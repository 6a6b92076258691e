// Takes over the terminal for a game or the editor.
import screen_io { ScreenIo }
import terminal
import extra/term_ui as ui
import ./exit

// How long the program has to finish after a signal such as SIGTERM.
const time_to_stop = 5s

pub data TerminalError { message: LogLine }

pub type Ending = quit | interrupted | failed(TerminalError)

// Runs the view until the player leaves, and puts the terminal back. This never fails, so that the
// caller can save or print the player's work however it ends, and only then ask for the exit code.
pub fn run<S: Copy + Owned>(
  edit state: S,
  view: concurrent fn(edit S, edit ui.ViewProvider),
) -> Ending {
  (ending, received) = terminal.full_screen(time_to_stop, screen => with ScreenIo = screen.io() {
    ui.run(edit state, ui.Options { uses_mouse: false, uses_alt: false }, view)
  }) catch e {
    return :failed(TerminalError { message: "can't use the terminal: {e}" })
  }

  // This takes effect when main returns.
  if received is some(signal) { Signals.exit_with_signal(signal) }
  if ending is :quit { :quit } else { :interrupted }
}

// Fails if the terminal did.
pub fn Ending.exit_code(self) -> u8 {
  match self {
    :quit => 0
    :interrupted => exit.interrupted
    :failed(e) => fail e
  }
}
