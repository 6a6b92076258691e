// rename, which puts a name right or makes two players one.
import server/scenarios { CommandResult, becomes_true, run_command, start_command }
import ./club {
  book_text, book_with_room, drawn, enter, false_win, gone_error, heading, malformed, play_as,
  rename, two_wins, write_book,
}
import ./machine {
  at_each_file_operation, press, printed, screen, set_free_bytes, set_syncs_before_failure,
  with_levels,
}

fn not_in_book(name: Str) -> CommandResult {
  CommandResult { exit_code: 1, stdout: "{name} isn't in the book.\n" }
}

fn name_taken(name: Str) -> CommandResult {
  CommandResult {
    exit_code: 2,
    stderr: "seedtray: {name} is in the book already. If they're one child, add --merge.\n",
  }
}

test "a rename takes all of a player's lines, but no malformed one" with scenarios {
  with_levels(() => {
    write_book("""
      Seed tray scorebook
      BNE,set 1 level 1,alone,left up
      CAT,set 1 level 1,hinted,left up
      bne,set 1 level 2,hinted,left down right
      BNE,set 1 level 3,alone,up left
      BNE was here
      BNE,{drawn},alone,down left up left
      BNE,set 2 level 1,alone,right down

      """)

    after = """
      Seed tray scorebook
      BEN,set 1 level 1,alone,left up
      CAT,set 1 level 1,hinted,left up
      BEN,set 1 level 2,hinted,left down right
      BEN,set 1 level 3,alone,up left
      BNE was here
      BEN,{drawn},alone,down left up left
      BEN,set 2 level 1,alone,right down

      """
    expect rename("Bne ben") == printed("Renamed BNE to BEN in 5 lines.")
    expect book_text() == after
    expect run_command("scores --book club") == CommandResult {
      stdout: "1. BEN: 4 stars, 2 levels\n2. CAT: 1 star, 1 level\n",
      stderr: false_win(5) + malformed(6),
    }

    scenarios.write_file("mine", drawn.replace("/", "\n"))
    expect run_command("scores --book club --challenge mine").stdout == "1. BEN: 3 stars, 4 tilts\n"
    expect enter("Ben", "--set 2 --level 1 right down")
      == printed("Won in 2 tilts: 3 stars. Not a new best.")
    expect rename("bne Bea") == not_in_book("BNE")
    expect book_text() == after

    // The old name is free again.
    expect enter("Bne", "--level 1 left up") == printed("Won in 2 tilts: 3 stars. New best.")
    expect book_text() == "{after}BNE,set 1 level 1,alone,left up\n"
  })
}

test "rename needs a book and two different names" with scenarios {
  with_levels(() => {
    before = "{heading}DEV,set 1 level 1,alone,left up\n"
    write_book(before)
    refused = run_command(
      "rename " + each(
        "--book club Dev DEV",
        "--book club Zed zed",
        "--book club Dev D-v",
        "--book club D-v Dev",
        "--book club Dev Zoë",
        "--book club Dev ''",
        "--book club Dev {"W".repeat(17)}",
        "--book club Dev",
        "--book club Dev Ann Ben",
        "Dev Ann",
      )
    )

    expect refused.exit_code == 2 and refused.stdout == "" and book_text() == before
  })
}

test "rename begins no book, and leaves alone what isn't one" with scenarios {
  with_levels(() => {
    expect rename("Bne Ben")
      == CommandResult { exit_code: 2, stderr: "seedtray: \"club\": no such file or folder\n" }
    expect scenarios.read_file("club") is none

    list = "BNE,set 1 level 1,alone,left up\n"
    write_book(list)
    expect rename(each("Bne Ben", "Zed Ben"))
      == CommandResult { exit_code: 2, stderr: "seedtray: \"club\": it isn't a scorebook\n" }
    expect book_text() == list

    empty = each("", "\u{feff}\n", heading)
    write_book(empty)
    expect rename("Bne Ben") == not_in_book("BNE") and scenarios.read_file("club") == empty
  })
}

test "a longer name can fill a book to a megabyte, and no further" with scenarios {
  with_levels(() => {
    start = book_with_room(two_wins.size + 2)
    write_book(start + two_wins)
    expect rename("Ann Annie")
      == CommandResult { exit_code: 2, stderr: "seedtray: \"club\": the book is too full\n" }
    expect rename("Ann Anna") == printed("Renamed ANN to ANNA in 2 lines.")
    expect book_text() == start + two_wins.replace("ANN", "ANNA")
  })
}

test "a rename can make two players one, and keeps the mark and the line ends" with scenarios {
  with_levels(() => {
    start = "\u{feff}Seed tray scorebook\r\nANN,set 1 level 1,alone,left up\r\n\r\n"
      + "DEV,set 1 level 3,alone,up left down right\r\nDEV,set 1 level 1,alone,left down up\r\n"
    write_book("{start}ANNN,set 1 level 2,alone,right left down right")
    expect rename("annn Ann") == name_taken("ANN")
    expect run_command("scores --book club")
      == printed("1. DEV: 5 stars, 2 levels\n2. ANN: 3 stars, 1 level\n3. ANNN: 2 stars, 1 level")

    expect rename("--merge annn Ann") == printed("Renamed ANNN to ANN in 1 line.")
    expect book_text() == "{start}ANN,set 1 level 2,alone,right left down right"
    expect run_command("scores --book club")
      == printed("1. ANN: 5 stars, 2 levels\n1. DEV: 5 stars, 2 levels")
  })
}

test "two players who are made one have the better of their bests, and start after both"
    with scenarios {
  with_levels(() => {
    write_book("{heading}{two_wins}AN,set 1 level 1,hinted,left up\n")
    (from, to) = each(("AN", "ANN"), ("ANN", "AN"))
    expect rename("--merge {from} {to}").exit_code == 0
    expect run_command("scores --book club") == printed("1. {to}: 6 stars, 2 levels")
    press(play_as(to, "play"), "", "Level 3 ")
  })
}

test "a slip in a rename doesn't join two children" with scenarios {
  with_levels(() => {
    before = """
      Seed tray scorebook
      BNE,set 1 level 1,alone,left up
      BEA,set 1 level 2,alone,left down right
      bea,set 1 level 3,alone,up left down right
      BEN,set 1 level 1,hinted,left up
      BEN,set 1 level 2,hinted,left down right

      """
    write_book(before)
    expect rename("Bne bea") == name_taken("BEA")
    expect book_text() == before
    expect run_command("scores --book club")
      == printed("1. BEA: 6 stars, 2 levels\n2. BNE: 3 stars, 1 level\n3. BEN: 2 stars, 2 levels")

    expect rename("--merge Bne Ben") == printed("Renamed BNE to BEN in 1 line.")
    expect run_command("scores --book club")
      == printed("1. BEA: 6 stars, 2 levels\n2. BEN: 4 stars, 2 levels")
    expect rename("Bne Bea") == not_in_book("BNE")
  })
}

test "a false win is enough to stop a join, and a malformed line isn't" with scenarios {
  with_levels(() => {
    write_book(
      "{heading}CTA,set 1 level 1,alone,left up\nCAT was here\ndev,set 2 level 1,alone,left\n"
    )
    expect rename("Cta Dev") == name_taken("DEV")
    expect rename("Cta Cat") == printed("Renamed CTA to CAT in 1 line.")
    expect rename("--merge Dev Eve") == printed("Renamed DEV to EVE in 1 line.")
  })
}

test "a rename isn't announced unless it's saved" with scenarios {
  with_levels(() => {
    write_book(heading + two_wins)
    set_free_bytes(0)
    expect rename("Ann Ben")
      == CommandResult { exit_code: 2, stderr: "seedtray: \"club\": the disk is full\n" }
    expect rename("Zed Ben") == not_in_book("ZED")
    expect book_text() == heading + two_wins
  })
}

test "a disk that can't sync only fails a rename that has something to change" with scenarios {
  with_levels(() => {
    write_book(heading + two_wins)
    set_syncs_before_failure(0)
    expect rename("Zed Ben") == not_in_book("ZED")

    failed = rename("Ann Ben")
    expect failed.exit_code == 2 and failed.stdout == ""
    expect book_text() == heading + two_wins
  })
}

test "a kill, a power cut or a failing disk leaves all of a player's lines renamed, or none"
    with scenarios {
  with_levels(() => {
    expect enter("Ann", "--level 1 left up").exit_code == 0
    expect enter("Ann", "--level 2 left down right").exit_code == 0
    scenarios.check_all_or_nothing("rename --book club Ann Benjamin")
  })
}

test "a rename and another change at once come out as if one came first" with scenarios {
  with_levels(() => {
    write_book(heading + two_wins)
    renaming = "rename --book club Ann Ben"
    other = each(
      "enter --book club --player Ann --level 3 up left down right",
      "enter --book club --player Ben --level 1 left up",
      "rename --book club Ann Cat",
      "rename --book club Ben Cat",
    )

    (first, second) = each((renaming, other), (other, renaming))
    scenarios.check_concurrent(first, second)
  })
}

test "two players stay apart, whenever the new name comes into the book" with scenarios {
  with_levels(() => {
    write_book("{heading}{two_wins}CAT,set 1 level 1,alone,left up\n")
    (other, players) = each(
      ("enter --book club --player Ben --level 1 left up", "ANN BEN CAT"),
      ("rename --book club Cat Ben", "ANN BEN"),
    )

    // The other command gets in first, unless the rename has taken its turn already.
    (renamed, was_first) = at_each_file_operation(
      40,
      () => rename("Ann Ben"),
      operation => {
        got_in = start_command(other).wait_for_exit(1s) == 0 and book_text().contains("ANN")
        if operation == 1 { expect got_in }
        got_in
      },
    )

    if was_first == true {
      expect renamed == name_taken("BEN")
      table = run_command("scores --book club").stdout
      expect players.words().all(name => table.contains(name))
    } else {
      expect renamed == printed("Renamed ANN to BEN in 2 lines.")
    }
  })
}

test "a win in a game is kept, though it comes in the middle of a rename" with scenarios {
  with_levels(() => {
    write_book(heading + two_wins)
    app = play_as("cat", "play")
    (renamed, _) = at_each_file_operation(40, () => rename("Ann Ben"), _ => app.type_text("aw"))
    press(app, "aw", "You earn 3 stars.")
    expect renamed == printed("Renamed ANN to BEN in 2 lines.")
    expect becomes_true(2s, () => not screen(app).contains("Not saved"))
    expect run_command("scores --book club")
      == printed("1. BEN: 6 stars, 2 levels\n2. CAT: 3 stars, 1 level")
  })
}

test "a game that's still running under the old name doesn't undo a rename" with scenarios {
  with_levels(() => {
    app = play_as("bne", "play")
    press(app, "aw", "You earn 3 stars.")
    expect rename("Bne Ben") == printed("Renamed BNE to BEN in 1 line.")
    press(app, "nasdq", "BNE,set 1 level 1,alone,left up\n{gone_error}")
    expect app.wait_for_exit(1s) == 2
    expect book_text()
      == "{heading}BEN,set 1 level 1,alone,left up\nBNE,set 1 level 2,alone,left down right\n"
  })
}
