// play and challenge, without a scorebook.
import server/scenarios { run_command, start_command }
import ../generate
import ../layout
import ./machine { crowded, press, with_levels }

test "the numbered levels are played in order, and quitting says how to carry on" with scenarios {
  with_levels(() => {
    app = start_command("", has_terminal: true)
    press(app, "p\r", "Level 1 ")
    for direction in generate.generate(1, 1).solution {
      app.type_text("{layout.letter_key(direction)}")
    }

    press(app, "", "All sorted in 2 tilts")
    press(app, "\r", "Level 2 ")
    press(app, "nnp", "Level 3 ")
    press(app, "q", "To carry on: seedtray play --level 3")
    expect app.wait_for_exit(1s) == 0
  })
}

test "Ctrl-C says how to carry on too" with scenarios {
  with_levels(() => {
    app = start_command("play --level 2 --set 9", has_terminal: true)
    press(app, "", "Level 2 ")
    press(app, "\x03", "To carry on: seedtray play --level 2 --set 9")
    expect app.wait_for_exit(1s) == 130
  })
}

test "a friend's level can be played, but only on a terminal" with scenarios {
  with_levels(() => {
    app = start_command("challenge easy", has_terminal: true)
    press(app, "a", "All sorted in 1 tilt")
    app.type_text("q")
    expect app.wait_for_exit(1s) == 0

    piped = run_command("challenge easy")
    expect piped.exit_code == 2 and piped.stderr.contains("can't use the terminal")
  })
}

test "without a terminal, a game or the editor says just that" with scenarios {
  with_levels(() => {
    piped = run_command(each("play", "play --book club --player Ann", "make mine", "make easy"))
    expect piped.exit_code == 2 and piped.stdout == "" and piped.stderr.lines().size == 1
    expect piped.stderr.starts_with("seedtray: can't use the terminal: ")
  })
}

test "a game only says \"Not sure\" of the position that was searched" with scenarios {
  with_levels(() => {
    scenarios.write_file("crowded", crowded)
    app = start_command("challenge crowded", has_terminal: true)
    press(app, "", "Not sure")
    press(app, "\x1b[D", "Tilt the tray until")
    press(app, "h", "Not sure")
    press(app, each("u", "r"), "Tilt the tray until")
  })
}
