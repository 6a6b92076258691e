// enter, which puts a friend's solution in the book.
import server/scenarios { CommandResult, becomes_true, run_command }
import ./club {
  book_text, book_with_room, drawn, enter, hard, hard_tilts, first_win, heading, malformed, play_as,
  two_wins, write_book,
}
import ./machine {
  at_each_file_operation, press, printed, rim, screen, set_free_bytes, with_levels,
}

test "a solution is entered with the tilts that counted, if it's a new best" with scenarios {
  with_levels(() => {
    before = """
      Seed tray scorebook
      BEN,set 1 level 3,alone,up right left down right
      ANN,set 1 level 3,hinted,up left down right
      CAT,set 1 level 3,al
      """
    write_book(before)
    expect enter("ann", "--level 3 up up right left down right left up")
      == printed("Won in 5 tilts: 2 stars. New best.")
    expect enter("Ben", "--level 3 --set 1 up right left down right")
      == printed("Won in 5 tilts: 2 stars. Not a new best.")
    expect enter("Dev", "--level 1 --set 2 left up")
      == CommandResult { exit_code: 1, stdout: "Not a win.\n" }

    expect book_text() == "{before}\nANN,set 1 level 3,alone,up right left down right\n"
    expect run_command("scores --book club --level 3") == CommandResult {
      stdout: "1. ANN: 2 stars, 5 tilts\n1. BEN: 2 stars, 5 tilts\n",
      stderr: malformed(4),
    }
  })
}

test "a missing or empty book is begun at the first win" with scenarios {
  with_levels(() => {
    if each(false, true) { write_book("") }
    before = scenarios.read_file("club")
    expect enter("Ann", "--challenge done left").exit_code == 1
    expect scenarios.read_file("club") == before

    expect enter("Ann", "--challenge easy left") == printed("Won in 1 tilt: 3 stars. New best.")
    expect book_text() == "{heading}ANN,{rim}/|( ):[ ]  o   O |/{rim},alone,left\n"
  })
}

test "a challenge's win begins a book, and counts for no set" with scenarios {
  with_levels(() => {
    scenarios.write_file("mine", drawn.replace("/", "\n"))
    expect enter("Ann", "--challenge mine down left up right left")
      == printed("Won in 5 tilts: 2 stars. New best.")
    expect book_text() == "{heading}ANN,{drawn},alone,down left up right left\n"
    expect run_command("scores --book club --challenge mine") == printed("1. ANN: 2 stars, 5 tilts")
    expect run_command("scores --book club") == printed("No wins yet.")
  })
}

test "tilting away from a sorted tray and back is no win, and begins no book" with scenarios {
  with_levels(() => {
    scenarios.write_file("mine", "+---+---+\n|(o)    |\n+---+---+\n")
    expect enter("Ann", "--challenge mine right left")
      == CommandResult { exit_code: 1, stdout: "Not a win.\n" }
    expect scenarios.read_file("club") is none
  })
}

test "a false win in the book doesn't stand in the way of a real one" with scenarios {
  with_levels(() => {
    write_book("{heading}ANN,set 1 level 1,alone,left\n")
    expect enter("Ann", "--level 1 left up") == printed("Won in 2 tilts: 3 stars. New best.")
  })
}

test "a win earns two stars where the search gives up" with scenarios {
  with_levels(() => {
    scenarios.write_file("hard", hard)
    expect enter("Zed9", "--challenge hard {hard_tilts}")
      == printed("Won in 38 tilts: 2 stars. New best.")
  })
}

test "a file that isn't a scorebook is refused untouched" with scenarios {
  with_levels(() => {
    mine = drawn.replace("/", "\n")
    write_book(mine)
    expect enter("Ann", each("--level 1 left up", "--level 1 left"))
      == CommandResult { exit_code: 2, stderr: "seedtray: \"club\": it isn't a scorebook\n" }
    expect book_text() == mine
  })
}

test "enter needs a name, one level and some tilts" with scenarios {
  with_levels(() => {
    refused = run_command(
      "enter " + each(
        "--player Ann --level 1 left up",
        "--book club --level 1 left up",
        "--book club --player A-n --level 1 left up",
        "--book club --player Ann left up",
        "--book club --player Ann --set 1 left up",
        "--book club --player Ann --level 1 --challenge easy left",
        "--book club --player Ann --set 1 --challenge easy left",
        "--book club --player Ann --level 1 left up sideways",
        "--book club --player Ann --level 1",
      )
    )

    expect refused.exit_code == 2 and refused.stdout == "" and scenarios.read_file("club") is none
  })
}

test "a book can be filled to a megabyte, and no further" with scenarios {
  with_levels(() => {
    line = "ANN,set 1 level 1,alone,left up\n"
    write_book(book_with_room(line.size))
    expect enter("Anna", "--level 1 left up")
      == CommandResult { exit_code: 2, stderr: "seedtray: \"club\": the book is too full\n" }
    expect enter("Ann", "--level 1 left up") == printed("Won in 2 tilts: 3 stars. New best.")
    expect enter("Ann", "--level 1 left up") == printed("Won in 2 tilts: 3 stars. Not a new best.")
    expect book_text() == book_with_room(line.size) + line
  })
}

test "a new best isn't announced unless it's saved" with scenarios {
  with_levels(() => {
    expect enter("Ben", "--level 1 left up").exit_code == 0
    set_free_bytes(0)
    expect enter("Ann", "--level 1 left up")
      == CommandResult { exit_code: 2, stderr: "seedtray: \"club\": the disk is full\n" }
    expect enter("Ben", "--level 1 left up") == printed("Won in 2 tilts: 3 stars. Not a new best.")
  })
}

test "a win that's no better than the book's is no error, whenever the book is moved"
    with scenarios {
  with_levels(() => {
    write_book(heading + two_wins)
    (entered, _) = at_each_file_operation(
      40,
      () => enter("Ann", "--level 1 left up"),
      _ => scenarios.remove_file("club"),
    )

    // A book that goes before it's read is begun again. One that goes in the instant before it's
    // synced may be put back whole.
    is_begun_again = book_text() == heading + first_win
    expect is_begun_again
      or book_text() == heading + two_wins
      or scenarios.read_file("club") is none
    verdict = if is_begun_again { "New best." } else { "Not a new best." }
    expect entered == printed("Won in 2 tilts: 3 stars. {verdict}")
  })
}

test "two solutions that are entered at once come out as if one came first" with scenarios {
  with_levels(() => {
    if each(false, true) { expect enter("Cat", "--level 1 left up").exit_code == 0 }
    scenarios.check_concurrent(
      "enter --book club --player Ann --level 1 left down up",
      "enter --book club --player {each("Ann", "Ben")} --level 1 left up",
    )
  })
}

test "a kill, a power cut or a failing disk leaves the book as it was, or with the new line"
    with scenarios {
  with_levels(() => {
    expect enter("Ann", "--level 1 left down up").exit_code == 0
    scenarios.check_all_or_nothing("enter --book club --player Ann --level 1 left up")
  })
}

test "a win in a game and one that's entered at the same moment are both kept" with scenarios {
  with_levels(() => {
    app = play_as("ann", "play")
    (entered, _) =
      at_each_file_operation(40, () => enter("Ben", "--level 1 left up"), _ => app.type_text("aw"))
    press(app, "aw", "You earn 3 stars.")
    expect entered.exit_code == 0 and becomes_true(2s, () => not screen(app).contains("Not saved"))
    expect run_command("scores --book club")
      == printed("1. ANN: 3 stars, 1 level\n1. BEN: 3 stars, 1 level")
  })
}
