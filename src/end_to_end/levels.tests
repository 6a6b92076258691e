// solve and generate, and reading a level's file.
import server/scenarios { CommandResult, run_command, start_command }
import ./club { drawn }
import ./machine { pasted, printed, with_levels }

fn solve_file(contents: [u8]) -> CommandResult {
  scenarios.write_file("pasted", contents)
  run_command("solve pasted")
}

test "solve gives each verdict its own exit code" with scenarios {
  with_levels(() => {
    expect run_command("solve easy") == CommandResult { stdout: "Solved in 1 tilt: left\n" }
    expect run_command("solve done")
      == CommandResult { stdout: "Every seed is already in its cup.\n" }
    expect run_command("solve stuck") == CommandResult {
      exit_code: 1,
      stdout: "Hopeless. Positions that can be reached: 2. None is a win.\n",
    }

    expect run_command("solve stuck --limit 1") == CommandResult {
      exit_code: 3,
      stdout: "Not sure. Positions tried: 2. A higher --limit may tell.\n",
    }
  })
}

test "solve needs no tilts for a sorted tray, and gives up a little past its limit" with scenarios {
  with_levels(() => {
    expect solve_file("+---+---+\n|(o)    |\n+---+---+\n")
      == printed("Every seed is already in its cup.")

    scenarios.write_file("mine", drawn.replace("/", "\n"))
    expect run_command("solve mine --limit 1") == CommandResult {
      exit_code: 3,
      stdout: "Not sure. Positions tried: 2. A higher --limit may tell.\n",
    }
  })
}

test "a bad file or option is reported" with scenarios {
  with_levels(() => {
    expect run_command("solve missing")
      == CommandResult { exit_code: 2, stderr: "seedtray: \"missing\": no such file or folder\n" }
    expect run_command("solve broken") == CommandResult {
      exit_code: 2,
      stderr: "seedtray: \"broken\", line 2: expected o, O or a space, between ( ), [ ] or spaces\n",
    }

    expect run_command("solve easy --limit 0").exit_code == 2
  })
}

test "output that's lost is an error" with scenarios {
  with_levels(() => {
    command = start_command(each("solve easy", "solve stuck", "solve stuck --limit 1", "generate"))
    command.close_output()
    expect command.wait_for_exit(1s) == 2
    expect command.stderr() == "seedtray: \"standard output\": it's closed\n"
  })
}

test "generate prints the level of that set and number" with scenarios {
  with_levels(() => {
    expect run_command("generate --set 2 --level 1") == printed("""
      +---+---+---+---+
      | O      [ ]  o |
      +   +...+...+...+
      |               |
      +   +...+   +   +
      |            ( )|
      +---+---+---+---+
      """)
  })
}

test "a generated level can be solved" with scenarios {
  with_levels(() => {
    scenarios.write_file("made", run_command("generate --level 2 --set 7").stdout)
    expect run_command("solve made").stdout.starts_with("Solved in 3 tilts: ")
    expect run_command("generate --level 0").exit_code == 2
  })
}

test "a byte order mark and non-breaking spaces don't change a level" with scenarios {
  with_levels(() => {
    in_four = CommandResult { stdout: "Solved in 4 tilts: down left up left\n" }
    expect solve_file(
      "\u{feff}+---+---+---+\r\n|( ): O   o |\r\n+---+   +   +\r\n|[ ]        |\r\n+---+---+---+\r\n"
    ) == in_four
    expect solve_file(
      pasted("+---+---+---+\n|( ): O _ o |\n+---+ _ + _ +\n|[ ] _ _ _ _|\n+---+---+---+\n")
    ) == in_four

    indented = """
      \u{feff}_
      __+---+---+---+_
      __|_o___O__[_]|_
      __+...+...+---+_
      __|________(_)|_
      __+---+---+---+_
      _\x20

      """
    expect solve_file(pasted(indented))
      == CommandResult { stdout: "Solved in 2 tilts: down right\n" }
    expect solve_file(
      pasted("+---+---+---+\n|[_]:_O___o_|\n+---+___+___+\n|(_)________|\n+---+---+---+\n")
    )
      == CommandResult {
        exit_code: 1,
        stdout: "Hopeless. Positions that can be reached: 6. None is a win.\n",
      }

    expect solve_file(
      pasted("+---+---+---+\n|( ): O   o |\n+---+   +   +\n|[ ]________:\n+---+---+---+\n")
    )
      == CommandResult {
        exit_code: 2,
        stderr: "seedtray: \"pasted\", line 4: the rim has to be a wall\n",
      }
  })
}

test "any other character outside ASCII is refused, before any other mistake" with scenarios {
  with_levels(() => {
    contents = each(
      "\n+---+---+---+\n| o   O  [ ]|\n+…+…+---+\n|        ( )|\n+---+---+---+\n".bytes,
      "+---+---+---+\n|( ): O   o |\n+---+   +   +\n\u{feff}|[ ]        |\n+---+---+---+\n".bytes,
      "+---+---+---+\n|( ): O  o |\n+---+   +   +\n|[ ]      ö |\n+---+---+---+\n".bytes,
      // This is how Latin-1 writes a non-breaking space.
      concat(["+---+\n| o |\n+---+\n", [0xa0]]),
    )

    scenarios.write_file("pasted", contents)
    expect run_command(each("solve pasted", "challenge pasted", "make pasted")) == CommandResult {
      exit_code: 2,
      stderr: "seedtray: \"pasted\", line 4: this line has a strange character\n",
    }
  })
}
