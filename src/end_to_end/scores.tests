// scores, which prints a book's tables.
import server/scenarios { CommandResult, run_command }
import ./club { drawn, false_win, malformed, write_book }
import ./machine { pasted, with_levels }

test "a set's table adds up each player's bests, and names its own false wins" with scenarios {
  with_levels(() => {
    write_book(
      pasted("""
        \u{feff}Seed tray scorebook
        ANN,set 1 level 1,alone,left down up
        CAT,set 1 level 3,alone,up left down right
        BEN,set 1 level 1,alone,left up

        ann,set 1 level 1,alone,left up
        ANN,set 1 level 2,hinted,left down right
        DEV,set 1 level 3,alone,up left
        BEN,set 1 level 2,hinted,right left down right
        CAT,set 2 level 1,alone,right down
        CAT,{drawn},alone,down left up left
        ANN,set 1 level 1,hinted,left up
        EVE,set_1 level 2,alone,right left down right

        """)
        .replace("\n", "\r\n")
    )

    expect run_command("scores --book club") == CommandResult {
      stdout: """
        1. ANN: 4 stars, 2 levels
        1. BEN: 4 stars, 2 levels
        3. CAT: 3 stars, 1 level
        4. EVE: 2 stars, 1 level

        """,
      stderr: false_win(8),
    }

    expect run_command("scores --book club --set 2")
      == CommandResult { stdout: "1. CAT: 3 stars, 1 level\n" }
    expect run_command("scores --book club --level 2") == CommandResult {
      stdout: "1. EVE: 2 stars, 4 tilts\n2. ANN: 1 star, 3 tilts\n3. BEN: 1 star, 4 tilts\n",
    }

    expect run_command("scores --book club --set 2 --level 3")
      == CommandResult { stdout: "No wins yet.\n" }
  })
}

test "a challenge's table has the wins of that very drawing" with scenarios {
  with_levels(() => {
    scenarios.write_file("from-ann", "\n    " + drawn.replace("/", "\n    "))
    write_book("""
      Seed tray scorebook
      BEN,{drawn},hinted,down left up left
      CAT,{drawn},alone,down left right left up left
      DEV,{drawn},alone,down left up right left
      EVE,{drawn.replace(":", " ")},alone,down left up left
      ANN,{drawn},alone,down left up left
      FAY,set 1 level 1,alone,left up
      GUS,{drawn},alone,down
      GUS was here
      """)

    expect run_command("scores --book club --challenge from-ann") == CommandResult {
      stdout: """
        1. ANN: 3 stars, 4 tilts
        2. DEV: 2 stars, 5 tilts
        3. CAT: 2 stars, 6 tilts
        4. BEN: 1 star, 4 tilts

        """,
      stderr: false_win(8) + malformed(9),
    }
  })
}

test "scores needs a scorebook, which may be empty, and options that go together" with scenarios {
  with_levels(() => {
    write_book("")
    expect run_command("scores --book club") == CommandResult { stdout: "No wins yet.\n" }
    expect run_command("scores --book easy")
      == CommandResult { exit_code: 2, stderr: "seedtray: \"easy\": it isn't a scorebook\n" }

    refused = run_command(
      "scores " + each(
        "",
        "--book missing",
        "--book club --level 0",
        "--book club --challenge broken",
        "--book club --challenge easy --level 1",
        "--book club --challenge easy --set 1",
      )
    )

    expect refused.exit_code == 2 and refused.stdout == ""
  })
}
