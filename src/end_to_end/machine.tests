// The tests in this folder run the real main on a simulated machine, with these helpers.
import sim
import extra/tui
import server/scenarios { CommandResult, HostProcess, becomes_true }
import ../main

pub const rim = "+---+---+---+---+"

// It has more positions than the usual limit, and no cups.
pub const crowded: [u8] = embed "../../test/crowded.txt"

pub fn with_levels(scene: fn()) {
  files: [(Str, [u8]); 4] = [
    ("easy", "{rim}\n|( ):[ ]  o   O |\n{rim}\n"),
    ("stuck", "{rim}\n|( ):[ ]  O   o |\n{rim}\n"),
    ("done", "+---+\n|(o)|\n+---+\n"),
    ("broken", "+---+\n| x |\n+---+\n"),
  ]

  scenarios.run(main.main, autostart: false, files: files, scene)
}

pub fn printed(line: Str) -> CommandResult { CommandResult { stdout: "{line}\n" } }

// Turns each _ into a non-breaking space.
pub fn pasted(text: Str) -> Text { text.replace("_", "\u{a0}") }

pub fn screen(app: HostProcess) -> Text {
  var pane = tui.Pane.new(80, 24, 0)
  _ = pane.push(app.terminal_output().bytes)
  pane.frame(0).text()
}

// Types the keys, and waits for the screen to show the text.
pub fn press(app: HostProcess, keys: Str, expected: Str) {
  app.type_text(keys)
  expect becomes_true(2s, () => screen(app).contains(expected))
}

pub fn set_free_bytes(count: Size) {
  scenarios.main_host().edit_disk((edit disk) => disk.free_bytes = count)
}

pub fn set_syncs_before_failure(count: Size) {
  scenarios.main_host().edit_disk((edit disk) => disk.syncs_before_failure = count)
}

pub fn set_failing_calls(calls: [Int]) {
  scenarios.main_host().edit_disk((edit disk) => disk.failing_calls = calls)
}

// Runs the test once for each file operation that comes during `work`, and calls `interrupt` with
// that operation's number just before it. There have to be fewer than `limit` of them. Returns both
// results, and the second is none in the runs where `work` ended first.
pub fn at_each_file_operation<A, B>(
  limit: Size,
  work: concurrent fn() -> A,
  interrupt: concurrent fn(Int) -> B,
) -> (A, B?) {
  operation = each(1..=limit)
  results = sim.pause_at_file_operation(operation, 1m, work, _ => interrupt(operation))

  // So it was interrupted at all, and no operation was left out.
  if operation == 1 { expect results.1 is not none }
  if operation == limit { expect results.1 is none }
  results
}
