// A game with a scorebook, which shows a player's bests and saves new ones.
import server/scenarios { becomes_true, run_command, start_command }
import ../drawing
import ../generate
import ../grid { Direction }
import ../layout
import ../level { Level }
import ../tray
import ./club { book_text, enter, hard, hard_tilts, heading, play_as, write_book }
import ./machine { at_each_file_operation, press, printed, screen, with_levels }

test "a game needs both a scorebook and a player, or neither" with scenarios {
  with_levels(() => {
    options =
      each("--book club", "--player Ann", "--book club --player A.", "--book done --player Ann")
    app = start_command("{each("play", "challenge easy")} {options}", has_terminal: true)
    expect app.wait_for_exit(1s) == 2 and scenarios.read_file("done") == "+---+\n|(o)|\n+---+\n"
    expect app.terminal_output().contains("isn't a scorebook") == options.contains("done")
  })
}

test "play starts at the lowest level of the set that this player hasn't won" with scenarios {
  with_levels(() => {
    write_book("""
      Seed tray scorebook
      ANN,set 1 level 1,hinted,left up
      ANN,set 1 level 2,alone,left
      ANN,set 1 level 3,alone,up left down right
      BEN,set 1 level 2,alone,left down right
      BEN,set 2 level 1,alone,right down
      CAT,set 1 level 2,alone,left down right
      CAT,set 1 level 1,alone,left up
      """)

    (player, options, start) = each(
      ("ann", "", 2),
      ("ann", "--level 1", 1),
      ("ben", "", 1),
      ("ben", "--set 2", 2),
      ("cat", "", 3),
      ("cat", "--set 2", 1),
    )

    press(play_as(player, "play {options}"), "", "Level {start} ")
  })
}

test "the command to carry on has the book and the player, and works" with scenarios {
  with_levels(() => {
    app = start_command("play --set -3 --book=\"-Ann's club\" --player ann", has_terminal: true)
    keys = generate.generate(-3, 1).solution.map(direction => "{layout.letter_key(direction)}")
    press(app, keys.join("") + "q", "To carry on")
    (_, some(command)) = screen(app).cut_text("To carry on: seedtray ") else panic("it was shown")
    expect command.starts_with("play --level 2 --set -3 --book ")

    again = start_command(command.trim(), has_terminal: true)
    press(again, "", "Level 2 ")
    press(again, "p", "3 stars, 2 tilts")
  })
}

test "each new best is shown, and is saved before the next key" with scenarios {
  with_levels(() => {
    app = play_as("ann", "play")
    press(app, "", "no win yet")
    press(app, "asw", "You earn 2 stars.")
    press(app, "u", "Tilt the tray until")
    expect screen(app).contains("2 stars, 3 tilts") and not screen(app).contains("You earn")

    // An equal win, a better one that's left at once, and a win of the next level.
    press(app, "wrawnasd", "You earn 3 stars.")
    expect screen(app).contains("3 stars, 3 tilts")
    press(app, "p", "3 stars, 2 tilts")
    app.signal(:kill)
    expect book_text() == """
      Seed tray scorebook
      ANN,set 1 level 1,alone,left down up
      ANN,set 1 level 1,alone,left up
      ANN,set 1 level 2,alone,left down right

      """
  })
}

test "a hint counts until the level is opened again, whatever is undone" with scenarios {
  with_levels(() => {
    app = play_as("ann", "play")
    press(app, each("haw", "aHuaw", "hraw", "hpaw"), "You earn 1 star.")
    press(app, "npawh", "You earn 3 stars.")
    press(app, "uw", "You earn 1 star.")
    expect screen(app).contains("3 stars, 2 tilts")
    expect book_text()
      == "{heading}ANN,set 1 level 1,hinted,left up\nANN,set 1 level 1,alone,left up\n"
  })
}

test "a challenge is scored too, and h counts even where it shows nothing new" with scenarios {
  with_levels(() => {
    scenarios.write_file("hard", hard)
    app = play_as("Zed9", "challenge hard")
    press(app, "", "Not sure")
    keys = hard_tilts.words().map(word => {
      "{layout.letter_key(Direction.from_name(word) else panic("that's a tilt"))}"
    })

    (first_key, reward) = each(("", "2 stars"), ("h", "1 star"))
    press(app, first_key + keys.join(""), "You earn {reward}.")
    expect run_command("scores --book club --challenge hard")
      == printed("1. ZED9: {reward}, 38 tilts")
  })
}

test "a level that starts solved earns nothing" with scenarios {
  with_levels(() => {
    app = play_as("ann", "challenge done")
    app.type_text("adq")
    expect app.wait_for_exit(1s) == 0 and scenarios.read_file("club") is none
  })
}

test "a game goes by what's in the book now, whoever has changed it" with scenarios {
  with_levels(() => {
    app = play_as("ann", "play")
    expect enter("Ann", "--level 1 left up").exit_code == 0
    press(app, "asw", "You earn 2 stars.")
    expect screen(app).contains("3 stars, 2 tilts")
    expect book_text() == "{heading}ANN,set 1 level 1,alone,left up\n"

    write_book(heading)
    press(app, "uw", "2 stars, 3 tilts")
    expect book_text() == "{heading}ANN,set 1 level 1,alone,left down up\n"
  })
}

test "it all fits beside a tray of any size, with a long name and a long path" (
  width: tray.Length,
  height: tray.Length,
) with scenarios {
  level = Level {
    tray: tray.Tray.new(max(width, 2), height),
    seeds: grid.Layer.new(0b10, 0),
    cups: grid.Layer.new(0b01, 0),
  }

  with_levels(() => {
    scenarios.write_file("mine", drawing.draw(level))
    (name, path) = ("W".repeat(16), "missing/".repeat(30) + "club")
    app = start_command("challenge mine --book {path} --player {name}", has_terminal: true)
    press(app, "a", "You earn 3 stars.")
    for part in [
      name,
      "3 stars, 1 tilt",
      "Nobody can beat",
      "Not saved",
      "no such file or folder",
    ] {
      expect screen(app).contains(part)
    }

    expect ["┏", "┓", "┗", "┛", "goes in", "quit"].all(part => screen(app).contains(part))
  })
}

test "children who win at the same moment all keep their bests, though one is killed"
    with scenarios {
  with_levels(() => {
    names = ["ANN", "BEN", "CAT"]
    apps = names.map(name => play_as(name, "play"))
    (_, killed) = at_each_file_operation(
      60,
      () => {
        apps[0].type_text("aw")
        _ = becomes_true(1s, () => screen(apps[0]).contains("You earn"))
      },
      _ => {
        for app in apps[1..] { app.type_text("aw") }
        apps[0].signal(:kill)
      },
    )

    for app in apps[1..] {
      app.type_text("awq")
      expect app.wait_for_exit(5s) == 0
    }

    scores = run_command("scores --book club")
    expect scores.stderr == ""
    for name in names[Int(killed is not none)..] {
      expect scores.stdout.contains("{name}: 3 stars")
    }
  })
}
