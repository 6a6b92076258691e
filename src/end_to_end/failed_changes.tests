// What enter and rename both say when a change to the book fails.
import server/scenarios { CommandResult, run_command, start_command }
import ./club { book_text, heading, two_wins, write_book }
import ./machine { set_failing_calls, set_syncs_before_failure, with_levels }

const may_have_changed = "The change may have been made, so check with scores."

// Each command, and what it makes of a book with Ann's two wins.
const book_changes = [
  ("rename --book club Ann Ben", heading + two_wins.replace("ANN", "BEN")),
  (
    "enter --book club --player Ben --level 1 left up",
    "{heading}{two_wins}BEN,set 1 level 1,alone,left up\n",
  ),
]

test "a change that fails at its last sync says that it may have been made" with scenarios {
  with_levels(() => {
    write_book(heading + two_wins)
    (command, after) = each(book_changes)
    set_syncs_before_failure(1)
    failed = run_command(command)
    expect book_text() == after
    expect failed == CommandResult {
      exit_code: 2,
      stderr: "seedtray: \"club\": the system reported an error. {may_have_changed}\n",
    }
  })
}

test "whatever fails, a command that changed the book never just reports an error" with scenarios {
  with_levels(() => {
    write_book(heading + two_wins)
    (command, after) = each(book_changes)

    // One file call fails, or else all of them from there on. The output may be lost too.
    (call, later_failures, is_output_lost) = (each(0..=60), each(0, 100), each(false, true))
    set_failing_calls([call][..] + List.filled(later_failures, 0))
    app = start_command(command)
    if is_output_lost { app.close_output() }
    exit_code = app.wait_for_exit(1m)
    set_failing_calls([])

    has_changed = book_text() == after
    expect has_changed or book_text() == heading + two_wins
    if exit_code == 0 {
      expect has_changed and not is_output_lost
    } else if has_changed {
      expect exit_code == 2 and app.stderr().contains(may_have_changed)
    } else {
      // It's only in doubt if it can't read the book either.
      expect exit_code == 2 and (later_failures > 0 or not app.stderr().contains(may_have_changed))
    }

    // So no call was left out.
    if call == 60 { expect (exit_code == 0) != is_output_lost }
  })
}
