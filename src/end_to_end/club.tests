// Helpers for the tests that have a scorebook, which is the file "club".
import server/scenarios { CommandResult, HostProcess, run_command, start_command }
import ./machine { press }

pub const heading = "Seed tray scorebook\n"
pub const first_win = "ANN,set 1 level 1,alone,left up\n"
pub const two_wins = "ANN,set 1 level 1,alone,left up\nANN,set 1 level 2,alone,left down right\n"

// A challenge, as a line of the book has it.
pub const drawn = "+---+---+---+/|( ): O   o |/+---+   +   +/|[ ]        |/+---+---+---+"

// It can be won, but its search gives up first.
pub const hard: [u8] = embed "../../test/hard.txt"

pub const hard_tilts = "down right down left up left down right down left down left down right "
  + "left up left down left up left up right up left up left up "
  + "right up right left down right down right up left"

// A book with no wins, that has room for this many more bytes.
pub fn book_with_room(room: Size) -> Text { heading.pad_end((1 << 20) - room - 1) + "\n" }

pub fn write_book(text: Str) { scenarios.write_file("club", text) }

// This doesn't tell a missing book from an empty one.
pub fn book_text() -> Text { scenarios.read_file("club") else "" }

pub fn enter(player: Str, rest: Str) -> CommandResult {
  run_command("enter --book club --player {player} {rest}")
}

pub fn rename(names: Str) -> CommandResult { run_command("rename --book club {names}") }

pub fn play_as(player: Str, command: Str) -> HostProcess {
  app = start_command("{command} --book club --player {player}", has_terminal: true)
  press(app, "", "Player: {player.upper_ascii()}")
  app
}

pub fn false_win(line: Int) -> Text {
  "seedtray: line {line} of the book doesn't count: its tilts don't win\n"
}

pub fn malformed(line: Int) -> Text {
  "seedtray: line {line} of the book doesn't count: it's malformed\n"
}

pub const gone_error = "seedtray: the wins that are gone from the book are printed above"
pub const book_is_missing = "Not saved: \"club\": no such file or folder"
