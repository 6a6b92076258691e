// These tests run the real main on a simulated machine.
import server/scenarios { CommandResult, run_command }

const rim = "+---+---+---+---+"

fn with_levels(scene: fn()) {
  files: [(Str, [u8]); 4] = [
    ("easy", "{rim}\n|( ):[ ]  o   O |\n{rim}\n"),
    ("stuck", "{rim}\n|( ):[ ]  O   o |\n{rim}\n"),
    ("done", "+---+\n|(o)|\n+---+\n"),
    ("broken", "+---+\n| x |\n+---+\n"),
  ]

  scenarios.run(main, autostart: false, files: files, scene)
}

test "solve gives each verdict its own exit code" with scenarios {
  with_levels(() => {
    expect run_command("solve easy") == CommandResult { stdout: "Solved in 1 tilt: left\n" }
    expect run_command("solve done")
      == CommandResult { stdout: "Every seed is already in its cup.\n" }
    expect run_command("solve stuck") == CommandResult {
      exit_code: 1,
      stdout: "Hopeless. Positions that can be reached: 2. None is a win.\n",
    }

    expect run_command("solve stuck --limit 1") == CommandResult {
      exit_code: 3,
      stdout: "Not sure. Positions tried: 2. A higher --limit may tell.\n",
    }
  })
}

test "a bad file or option is reported" with scenarios {
  with_levels(() => {
    expect run_command("solve missing")
      == CommandResult { exit_code: 2, stderr: "seedtray: \"missing\": no such file or folder\n" }
    expect run_command("solve broken") == CommandResult {
      exit_code: 2,
      stderr: "seedtray: \"broken\", line 2: expected o, O or a space, between ( ), [ ] or spaces\n",
    }

    expect run_command("solve easy --limit 0").exit_code == 2
  })
}

test "a generated level can be solved" with scenarios {
  with_levels(() => {
    scenarios.write_file("made", run_command("generate --level 2 --set 7").stdout)
    expect run_command("solve made").stdout.starts_with("Solved in 3 tilts: ")
    expect run_command("generate --level 0").exit_code == 2
  })
}
