// These tests run the real main on a simulated machine.
import server/scenarios { HostProcess, becomes_true, run_command, start_command }
import ./grid
import ./tray
import ./end_to_end/club {
  book_text, book_with_room, enter, first_win, gone_error, hard, hard_tilts, heading, play_as,
  rename, two_wins, write_book,
}
import ./end_to_end/machine {
  at_each_file_operation, press, printed, rim, screen, set_free_bytes, with_levels,
}

test "each new best is shown, and is saved before the next key" with scenarios {
  with_levels(() => {
    app = play_as("ann", "play")
    press(app, "", "no win yet")
    press(app, "asw", "You earn 2 stars.")
    press(app, "u", "Tilt the tray until")
    expect screen(app).contains("2 stars, 3 tilts") and not screen(app).contains("You earn")

    // An equal win, a better one that's left at once, and a win of the next level.
    press(app, "wrawnasd", "You earn 3 stars.")
    expect screen(app).contains("3 stars, 3 tilts")
    press(app, "p", "3 stars, 2 tilts")
    app.signal(:kill)
    expect book_text() == """
      Seed tray scorebook
      ANN,set 1 level 1,alone,left down up
      ANN,set 1 level 1,alone,left up
      ANN,set 1 level 2,alone,left down right

      """
  })
}

test "a hint counts until the level is opened again, whatever is undone" with scenarios {
  with_levels(() => {
    app = play_as("ann", "play")
    press(app, each("haw", "aHuaw", "hraw", "hpaw"), "You earn 1 star.")
    press(app, "npawh", "You earn 3 stars.")
    press(app, "uw", "You earn 1 star.")
    expect screen(app).contains("3 stars, 2 tilts")
    expect book_text()
      == "{heading}ANN,set 1 level 1,hinted,left up\nANN,set 1 level 1,alone,left up\n"
  })
}

test "a challenge is scored too, and h counts even where it shows nothing new" with scenarios {
  with_levels(() => {
    scenarios.write_file("hard", hard)
    app = play_as("Zed9", "challenge hard")
    press(app, "", "Not sure")
    keys = hard_tilts.words().map(word => {
      "{layout.letter_key(Direction.from_name(word) else panic("that's a tilt"))}"
    })

    (first_key, reward) = each(("", "2 stars"), ("h", "1 star"))
    press(app, first_key + keys.join(""), "You earn {reward}.")
    expect run_command("scores --book club --challenge hard")
      == printed("1. ZED9: {reward}, 38 tilts")
  })
}

test "a level that starts solved earns nothing" with scenarios {
  with_levels(() => {
    app = play_as("ann", "challenge done")
    app.type_text("adq")
    expect app.wait_for_exit(1s) == 0 and scenarios.read_file("club") is none
  })
}

test "a game goes by what's in the book now, whoever has changed it" with scenarios {
  with_levels(() => {
    app = play_as("ann", "play")
    expect enter("Ann", "--level 1 left up").exit_code == 0
    press(app, "asw", "You earn 2 stars.")
    expect screen(app).contains("3 stars, 2 tilts")
    expect book_text() == "{heading}ANN,set 1 level 1,alone,left up\n"

    write_book(heading)
    press(app, "uw", "2 stars, 3 tilts")
    expect book_text() == "{heading}ANN,set 1 level 1,alone,left down up\n"
  })
}

test "a game needs both a scorebook and a player, or neither" with scenarios {
  with_levels(() => {
    options =
      each("--book club", "--player Ann", "--book club --player A.", "--book done --player Ann")
    app = start_command("{each("play", "challenge easy")} {options}", has_terminal: true)
    expect app.wait_for_exit(1s) == 2 and scenarios.read_file("done") == "+---+\n|(o)|\n+---+\n"
    expect app.terminal_output().contains("isn't a scorebook") == options.contains("done")
  })
}

test "a best that isn't saved is warned of on later levels too, until it is" with scenarios {
  with_levels(() => {
    app = play_as("ann", "play")
    set_free_bytes(0)
    for (keys, expected) in [("aw", "You earn"), ("n", "Level 2"), ("asdp", "3 stars, 2 tilts")] {
      press(app, keys, expected)
      expect screen(app).contains("Not saved: \"club\": the disk is full")
    }

    set_free_bytes(1 << 20)
    expect becomes_true(1s, () => not screen(app).contains("Not saved"))
    expect book_text() == heading + two_wins
    app.type_text("q")
    expect app.wait_for_exit(1s) == 0
  })
}

test "leaving tries once more, and then prints the unsaved lines" with scenarios {
  with_levels(() => {
    app = play_as("ann", "play")
    set_free_bytes(0)
    press(app, "awrawraswnasd", "3 stars, 3 tilts")
    has_room = each(false, true)
    if has_room { set_free_bytes(1 << 20) }
    press(app, each("q", "\x03"), "To carry on")
    expect (app.wait_for_exit(1s) == 2) == not has_room
    expect screen(app).contains(two_wins) == not has_room
    expect screen(app).count("ANN,") == if has_room { 0 } else { 2 }
    expect (book_text() == heading + two_wins) == has_room
  })
}

test "a full book takes the lines that fit, and a win that's no better needs no room"
    with scenarios {
  with_levels(() => {
    [short, long] = two_wins.lines() else panic("there are two")
    write_book(book_with_room(short.size + 1))
    app = play_as("ann", "play --level 2")
    press(app, "asd", "Not saved: \"club\": the book is too full")
    press(app, "pawraw", "3 stars, 2 tilts")
    press(app, "q", long)
    expect app.wait_for_exit(1s) == 2 and not screen(app).contains(short)
    expect book_text() == book_with_room(short.size + 1) + "{short}\n"
  })
}

test "a book that's replaced by something else during a game is left alone" with scenarios {
  with_levels(() => {
    app = play_as("ann", "challenge easy")
    write_book("shopping list")
    press(app, "a", "Not saved: \"club\": it isn't a scorebook")
    press(app, "q", "ANN,{rim}/|( ):[ ]  o   O |/{rim},alone,left")
    expect app.wait_for_exit(1s) == 2 and book_text() == "shopping list"
  })
}

test "it all fits beside a tray of any size, with a long name and a long path" (
  width: tray.Length,
  height: tray.Length,
) with scenarios {
  level = Level {
    tray: tray.Tray.new(max(width, 2), height),
    seeds: grid.Layer.new(0b10, 0),
    cups: grid.Layer.new(0b01, 0),
  }

  with_levels(() => {
    scenarios.write_file("mine", drawing.draw(level))
    (name, path) = ("W".repeat(16), "missing/".repeat(30) + "club")
    app = start_command("challenge mine --book {path} --player {name}", has_terminal: true)
    press(app, "a", "You earn 3 stars.")
    for part in [
      name,
      "3 stars, 1 tilt",
      "Nobody can beat",
      "Not saved",
      "no such file or folder",
    ] {
      expect screen(app).contains(part)
    }

    expect ["┏", "┓", "┗", "┛", "goes in", "quit"].all(part => screen(app).contains(part))
  })
}

test "children who win at the same moment all keep their bests, though one is killed"
    with scenarios {
  with_levels(() => {
    names = ["ANN", "BEN", "CAT"]
    apps = names.map(name => play_as(name, "play"))
    (_, killed) = at_each_file_operation(
      60,
      () => {
        apps[0].type_text("aw")
        _ = becomes_true(1s, () => screen(apps[0]).contains("You earn"))
      },
      _ => {
        for app in apps[1..] { app.type_text("aw") }
        apps[0].signal(:kill)
      },
    )

    for app in apps[1..] {
      app.type_text("awq")
      expect app.wait_for_exit(5s) == 0
    }

    scores = run_command("scores --book club")
    expect scores.stderr == ""
    for name in names[Int(killed is not none)..] {
      expect scores.stdout.contains("{name}: 3 stars")
    }
  })
}

test "play starts at the lowest level of the set that this player hasn't won" with scenarios {
  with_levels(() => {
    write_book("""
      Seed tray scorebook
      ANN,set 1 level 1,hinted,left up
      ANN,set 1 level 2,alone,left
      ANN,set 1 level 3,alone,up left down right
      BEN,set 1 level 2,alone,left down right
      BEN,set 2 level 1,alone,right down
      CAT,set 1 level 2,alone,left down right
      CAT,set 1 level 1,alone,left up
      """)

    (player, options, start) = each(
      ("ann", "", 2),
      ("ann", "--level 1", 1),
      ("ben", "", 1),
      ("ben", "--set 2", 2),
      ("cat", "", 3),
      ("cat", "--set 2", 1),
    )

    press(play_as(player, "play {options}"), "", "Level {start} ")
  })
}

test "the command to carry on has the book and the player, and works" with scenarios {
  with_levels(() => {
    app = start_command("play --set -3 --book=\"-Ann's club\" --player ann", has_terminal: true)
    keys = generate.generate(-3, 1).solution.map(direction => "{layout.letter_key(direction)}")
    press(app, keys.join("") + "q", "To carry on")
    (_, some(command)) = screen(app).cut_text("To carry on: seedtray ") else panic("it was shown")
    expect command.starts_with("play --level 2 --set -3 --book ")

    again = start_command(command.trim(), has_terminal: true)
    press(again, "", "Level 2 ")
    press(again, "p", "3 stars, 2 tilts")
  })
}

test "a game that's stopped by a signal prints its unsaved lines too" with scenarios {
  with_levels(() => {
    app = play_as("ann", "play")
    set_free_bytes(0)
    press(app, "awnasd", "3 stars, 3 tilts")
    app.signal(:term)
    expect app.wait_for_exit(1s) == 143 and screen(app).contains(two_wins)
  })
}

test "a win that's wiped from the book is warned of and printed, but not put back" with scenarios {
  with_levels(() => {
    write_book(heading)
    app = play_as("ann", "play")
    press(app, "aw", "You earn 3 stars.")
    write_book(heading)
    if each(false, true) { press(app, "n", "Gone from the book: 1 win.") }

    exit_code = each(2, 143)
    if exit_code == 2 { app.type_text(each("q", "\x03")) } else { app.signal(:term) }
    expect app.wait_for_exit(1s) == exit_code and screen(app).contains(first_win + gone_error)
    expect book_text() == heading
  })
}

test "a win is gone if something else takes the book's place" with scenarios {
  with_levels(() => {
    app = play_as("ann", "challenge easy")
    press(app, "a", "You earn 3 stars.")
    saved = book_text()
    write_book(each("", "shopping list", saved.pad_end((1 << 20) + 1)))
    app.type_text("q")
    expect app.wait_for_exit(1s) == 2 and screen(app).contains(",alone,left\n{gone_error}")
  })
}

test "the warning goes when a win is put back" with scenarios {
  with_levels(() => {
    app = play_as("ann", "play")
    press(app, "awnasd", "3 stars, 3 tilts")
    write_book("shopping list")
    press(app, "n", "Gone from the book: 2 wins.")
    write_book(heading + first_win)
    press(app, "", "Gone from the book: 1 win.")
    expect enter("Ann", "--level 2 left down right").exit_code == 0
    expect becomes_true(1s, () => not screen(app).contains("Gone"))
    app.type_text("q")
    expect app.wait_for_exit(1s) == 0
  })
}

test "a book that can't be read isn't taken for empty, or for safe" with scenarios {
  with_levels(() => {
    (winner, idler) = (play_as("ann", "play"), play_as("ben", "play"))
    press(winner, "aw", "You earn 3 stars.")
    scenarios.main_host().edit_disk((edit disk) => disk.denied = ["club"])
    press(winner, "np", "Level 1    Tilts: 0")
    expect screen(winner).contains("3 stars, 2 tilts") and not screen(winner).contains("Gone")

    press(winner, "q", "{first_win}seedtray: the wins that may be gone from the book")
    idler.type_text("q")
    expect winner.wait_for_exit(1s) == 2 and idler.wait_for_exit(1s) == 0
  })
}

const book_is_missing = "Not saved: \"club\": no such file or folder"

test "a book that's moved during a game isn't begun again, and gets the win if it comes back"
    with scenarios {
  with_levels(() => {
    app = play_as("ann", "play")
    press(app, "aw", "You earn 3 stars.")
    scenarios.remove_file("club")
    press(app, "n", "Gone from the book: 1 win.")
    press(app, "asd", book_is_missing)

    if each(false, true) {
      write_book(heading + first_win)
      expect becomes_true(1s, () => book_text() == heading + two_wins)
      app.type_text("q")
      expect app.wait_for_exit(1s) == 0
    } else {
      press(app, "q", first_win + gone_error)
      expect screen(app).contains("left down right\nseedtray: the lines that aren't saved")
      expect app.wait_for_exit(1s) == 2 and scenarios.read_file("club") is none
    }
  })
}

// A way for Ann to win one of the first two levels.
data Way { level: EarlyLevel, stars: score.Stars }
type EarlyLevel = Int where 1 <= it <= 2

table keys_and_tilts(level: EarlyLevel, stars: score.Stars) -> (Str, Str) {
  1 | 1 => ("haw", "hinted,left up")
  1 | 2 => ("asw", "alone,left down up")
  1 | 3 => ("aw", "alone,left up")
  2 | 1 => ("hasd", "hinted,left down right")
  2 | 2 => ("dasd", "alone,right left down right")
  2 | 3 => ("asd", "alone,left down right")
}

fn Way.line(self) -> Text {
  "ANN,set 1 level {@level},{keys_and_tilts(@level, @stars).1}"
}

// What can happen while Ann plays.
type ClubEvent =
  | wins(Way)
  | typed_in(Way)
  | opened_in_editor
  | saved_from_editor
  | renamed
  | moved_away
  | moved_back

// A plain model of her book and her game.
data Club {
  text: Text = heading,
  is_away: Bool = false,
  in_editor: Text = heading,
  saved: List<Way> = [],
  waiting: List<Way> = [],
}

fn Club.has_as_good_as(self, way: Way) -> Bool {
  if @is_away { return false }
  for stars in way.stars..=3 {
    if @text.contains(Way { ..way, stars }.line()) { return true }
  }

  false
}

fn Club.gone_lines(self) -> List<Text> {
  [1, 2]
    .filter_map(level => copy @saved.filter(way => way.level == level).max_by(way => way.stars))
    .filter(best => not @has_as_good_as(best))
    .map(best => best.line())
}

fn Club.write(edit self, take text: Text) {
  write_book(text)
  (@text, @is_away) = (text, false)
  scenarios.wait(1s)
  for way in replace(edit @waiting, []) { @save(way) }
}

fn Club.win(edit self, way: Way) {
  if @has_as_good_as(way) { return }
  if @waiting.any(other => other.level == way.level and other.stars >= way.stars) { return }
  if @is_away { @waiting.push(way) } else { @save(way) }
}

fn Club.save(edit self, way: Way) {
  if not @has_as_good_as(way) { @text.add("{way.line()}\n") }
  @saved.push(way)
}

fn Club.expect_warning(self, app: HostProcess) {
  expect screen(app).contains(book_is_missing) == not @waiting.is_empty()
  if not @waiting.is_empty() { return }
  shown = screen(app).lines().map(row => row.trim()).filter(row => row.contains("Gone"))
  expect shown.join("")
    == ["", "Gone from the book: 1 win.", "Gone from the book: 2 wins."][@gone_lines().size]
}

test "whatever happens to the book, a game tells of just the wins that it has lost" (
  first: Way,
  events: List<ClubEvent>,
) with scenarios {
  with_levels(() => {
    var club = Club {}
    club.write(heading)
    app = play_as("ann", "play")
    for event in [ClubEvent.wins(first)][..] + events.first_items(10) {
      match event {
        :wins(way) => {
          press(app, if way.level == 1 { "pnp" } else { "pn" }, "Level {way.level}    Tilts: 0")
          club.expect_warning(app)
          press(app, keys_and_tilts(way.level, way.stars).0, "You earn")
          club.win(way)
          club.expect_warning(app)
        }
        :typed_in(way) => club.write("{club.text}{way.line()}\n")
        :opened_in_editor => club.in_editor = club.text
        :saved_from_editor => club.write(club.in_editor)
        :renamed => {
          _ = rename("--merge Ann Ben")
          if not club.is_away { club.text = club.text.replace("ANN", "BEN") }
        }
        :moved_away => if not club.is_away {
          scenarios.remove_file("club")
          club.is_away = true
        }
        :moved_back => club.write(club.text)
      }
    }

    app.type_text("q")
    lost = club.gone_lines() + club.waiting.map(way => way.line())
    expect app.wait_for_exit(1s) == if lost.is_empty() { 0 } else { 2 }
    lines = screen(app).lines().filter(row => row.starts_with("ANN,"))
    expect lines.sorted().join("\n") == lost.sorted().join("\n")
    expect (scenarios.read_file("club") is none) == club.is_away
    expect club.is_away or book_text() == club.text
  })
}

test "however a game saw its book, and whenever it's moved, no book is made without its lines"
    with scenarios {
  with_levels(() => {
    before = "{heading}BEN,set 1 level 1,alone,left up\n"
    is_there_at_the_start = each(true, false)
    if is_there_at_the_start { write_book(before) }
    app = play_as("ann", "play")
    if not is_there_at_the_start {
      write_book(before)
      press(app, "n", "Level 2 ")
    }

    press(app, "pa", "Level 1    Tilts: 1")
    _ = at_each_file_operation(
      60,
      () => press(app, "w", "You earn"),
      _ => scenarios.remove_file("club"),
    )

    app.type_text("q")
    exit_code = app.wait_for_exit(1s)
    if scenarios.read_file("club") is some(after) {
      expect exit_code == 0 and after == before + first_win
    } else {
      expect exit_code == 2 and screen(app).contains(first_win)
    }
  })
}
