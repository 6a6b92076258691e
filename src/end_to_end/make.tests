// make, which opens the editor and saves its level.
import random
import extra/tui
import server/scenarios { becomes_true, run_command, start_command }
import ../drawing
import ../level { Level }
import ./machine { crowded, pasted, press, printed, screen, set_free_bytes, with_levels }

fn saved_level(name: Str) -> Level? { drawing.parse(try scenarios.read_file(name)) }

test "a level is saved as it's made, and a friend can play it" with scenarios {
  with_levels(() => {
    maker = start_command("make mine", has_terminal: true)
    press(maker, "3\x1b[C1", "1/1 small")
    expect becomes_true(1s, () => saved_level("mine") is some(level) and level.seeds.small == 0b10)
    maker.signal(:kill)
    expect run_command("solve mine").stdout == "Solved in 1 tilt: left\n"
  })
}

test "the last change is saved, however the editor is left" with scenarios {
  with_levels(() => {
    maker = start_command("make done", has_terminal: true)
    press(maker, "", "1/1 small")
    maker.type_text(each("2q", "2\x03"))
    _ = maker.wait_for_exit(1s)
    expect scenarios.read_file("done") == "+---+\n|(O)|\n+---+\n"
  })
}

test "a pasted level is left as it is until it changes, and is then saved as ASCII" with scenarios {
  with_levels(() => {
    contents = pasted("\u{feff}+---+---+\n|(_)__o_|\n+---+---+\n")
    scenarios.write_file("pasted", contents)
    press(start_command("challenge pasted", has_terminal: true), "a", "All sorted in 1 tilt")

    visitor = start_command("make pasted", has_terminal: true)
    press(visitor, "h", "It can be won in 1 tilt")
    expect not becomes_true(1s, () => screen(visitor).contains("Not saved"))
    visitor.type_text("q")
    expect visitor.wait_for_exit(1s) == 0 and scenarios.read_file("pasted") == contents

    maker = start_command("make pasted", has_terminal: true)
    press(maker, "2", "1/0 large")
    maker.type_text("q")
    expect maker.wait_for_exit(1s) == 0
    expect scenarios.read_file("pasted") == "+---+---+\n|(O)  o |\n+---+---+\n"
  })
}

test "a file that isn't a level is left alone" with scenarios {
  with_levels(() => {
    expect start_command("make broken", has_terminal: true).wait_for_exit(1s) == 2
    expect scenarios.read_file("broken") == "+---+\n| x |\n+---+\n"
  })
}

test "the editor only says \"Not sure\" of the level that was searched" with scenarios {
  with_levels(() => {
    scenarios.write_file("crowded", crowded)
    maker = start_command("make crowded", has_terminal: true)
    press(maker, "1h", "Not sure")
    press(maker, "u", "saved as you go")
    press(maker, "h", "Not sure")
    press(maker, "\x1b[B\x1b[B\x1b[B ", "saved as you go")
    press(maker, "h", "It's hopeless")
  })
}

test "of two editors on one file, one saves and the other prints its level" with scenarios {
  with_levels(() => {
    makers = [
      start_command("make done", has_terminal: true),
      start_command("make done", has_terminal: true),
    ]
    for maker in makers { press(maker, "", "1/1 small") }
    makers[0].type_text("2")
    makers[1].type_text("4")
    expect becomes_true(
      2s,
      () => makers.any(maker => screen(maker).contains("Not saved: somebody else")),
    )

    for maker in makers { maker.type_text("q") }
    exit_codes = makers.map(maker => maker.wait_for_exit(2s))
    (saved, printed, loser) = if exit_codes[0] == 0 {
      ("|(O)|", "|[o]|", 1)
    } else {
      ("|[o]|", "|(O)|", 0)
    }

    expect exit_codes[loser] == 2 and exit_codes[1 - loser] == 0
    expect scenarios.read_file("done") == "+---+\n{saved}\n+---+\n"
    expect screen(makers[loser]).contains(printed)
  })
}

test "a maker whose saved level is replaced is told, and gets it printed" with scenarios {
  with_levels(() => {
    maker = start_command("make done", has_terminal: true)
    press(maker, "2", "1/0 large")
    expect becomes_true(1s, () => saved_level("done") is some(level) and level.seeds.large == 1)

    theirs = "+---+\n|[o]|\n+---+\n"
    scenarios.write_file("done", theirs)
    press(maker, "", "Not saved: somebody else")
    press(maker, "q", "|(O)|")
    expect maker.wait_for_exit(1s) == 2 and scenarios.read_file("done") == theirs
  })
}

test "a full disk is reported, and the level is saved once there's room" with scenarios {
  with_levels(() => {
    maker = start_command("make mine", has_terminal: true)
    set_free_bytes(0)
    press(maker, "1", "Not saved")
    set_free_bytes(1 << 20)
    press(maker, "", "saved as you go")
    expect saved_level("mine") is some(level) and level.seeds.small == 1
  })
}

test "a level that's being tried out says that it isn't saved, until it is" with scenarios {
  with_levels(() => {
    warning = "Not saved: \"missing/mine.txt\": no such file or folder"
    maker = start_command("make missing/mine.txt", has_terminal: true)
    press(maker, "3\x1b[C1]]]++++", warning)
    for (keys, message) in [
      ("p", "Trying it out"),
      ("h", "Try tilting left"),
      ("a", "All sorted"),
    ] {
      press(maker, keys, message)
      expect screen(maker).contains(warning)
      expect ["┏", "┛"].all(corner => screen(maker).contains(corner))
    }

    scenarios.write_file("missing/other.txt", "")
    expect becomes_true(1s, () => not screen(maker).contains("Not saved"))
    expect screen(maker).contains("All sorted") and saved_level("missing/mine.txt") is not none

    scenarios.write_file("missing/mine.txt", "")
    press(maker, "", "Not saved: somebody else")
    expect screen(maker).contains("All sorted")
  })
}

test "an editor that can't save still answers h, and says why c refuses" with scenarios {
  with_levels(() => {
    warning = "Not saved: \"missing/mine.txt\": no such file or folder"
    maker = start_command("make missing/mine.txt", has_terminal: true)
    press(maker, "]]]++++", warning)
    expect not screen(maker).contains("saved as you go")
    for (keys, message) in [
      ("c", "Add a seed that can slide first."),
      ("1\x1b[C3h", "It's hopeless: no tilts can sort it. Press c to choose cups that work."),
      ("ch", "It can be won in "),
    ] {
      press(maker, keys, message)
      expect screen(maker).contains(warning) and screen(maker).contains("┛")
      expect not screen(maker).contains("Send the file")
    }
  })
}

test "a long path loses its beginning, and not the counts or why it isn't saved" with scenarios {
  with_levels(() => {
    path = "coding-club/autumn-term/wednesday-group/hardest-level-ever.txt"
    maker = start_command("make {path}", has_terminal: true)
    press(
      maker,
      "",
      "Editing …nesday-group/hardest-level-ever.txt    Seeds/cups: 0/0 small, 0/0 large",
    )
    press(maker, "1", "Not saved: \"{path}\":")
    expect screen(maker).contains("no such file or folder")

    longer = "folder-number-1/".repeat(9) + "my-level.txt"
    other = start_command("make {longer}", has_terminal: true)
    press(other, "1", "my-level.txt\": no such file or folder")
    expect longer.size == 156 and screen(other).contains("Not saved: \"…")
    other.type_text("q")
    expect other.wait_for_exit(1s) == 2 and other.terminal_output().contains(longer)
  })
}

// Paths range from short to over 1,000 bytes, with narrow and wide characters.
fn random_path(edit rng: random.Rng) -> Text {
  letters = ["a", "b", "c", "-", "é", "種"][..rng.between(1, 6)]
  var path = "x", wanted = rng.between(1, [60, 160, 2000][rng.below(3)])
  while path.size < wanted {
    path.add("/x")
    for _ in 0..rng.below(70) { path.add(letters[rng.below(letters.size)]) }
  }

  path + "/mine.txt"
}

// Says whether the rows show the whole path, or else … and its end.
fn shows_path(rows: [Str], path: Str) -> Bool {
  text = rows.map(row => row.trim()).join("")
  if not text.contains("…") { return text.contains(path) }
  (_, some(rest)) = text.cut_text("…") else return false
  (start, some(_)) = rest.cut_text("/mine.txt") else return false
  path.ends_with("{start}/mine.txt") and tui.display_width(path) > 30
}

test "whatever the path, the counts and the reason show whole, and it's printed whole" (
  seed: u64,
  is_replaced: Bool,
) with scenarios {
  var rng = random.new(seed)
  path = random_path(edit rng)
  reason = if is_replaced { "somebody else has changed" } else { "no such file or folder" }
  with_levels(() => {
    maker = start_command("make {path}", has_terminal: true)
    press(maker, "]]]++++", "Seeds/cups: 0/0 small, 0/0 large")
    expect shows_path(screen(maker).lines()[..1], path)

    if is_replaced { scenarios.write_file(path, "") }
    for (keys, expected) in [("1", "1/0 small, 0/0 large"), ("p", "This level is hopeless")] {
      press(maker, keys, expected)
      press(maker, "", reason)
      expect shows_path(screen(maker).lines().last_items(2), path)
      expect screen(maker).contains("Not saved: ") and screen(maker).contains("┛")
    }

    maker.type_text("qq")
    expect maker.wait_for_exit(1s) == 2 and maker.terminal_output().contains(path)
  })
}
