// These tests run the real main on a simulated machine.
import server/scenarios { HostProcess, becomes_true }
import ./end_to_end/club {
  book_text, enter, first_win, gone_error, heading, play_as, rename, two_wins, write_book,
}
import ./end_to_end/machine { at_each_file_operation, press, screen, with_levels }

test "a win that's wiped from the book is warned of and printed, but not put back" with scenarios {
  with_levels(() => {
    write_book(heading)
    app = play_as("ann", "play")
    press(app, "aw", "You earn 3 stars.")
    write_book(heading)
    if each(false, true) { press(app, "n", "Gone from the book: 1 win.") }

    exit_code = each(2, 143)
    if exit_code == 2 { app.type_text(each("q", "\x03")) } else { app.signal(:term) }
    expect app.wait_for_exit(1s) == exit_code and screen(app).contains(first_win + gone_error)
    expect book_text() == heading
  })
}

test "a win is gone if something else takes the book's place" with scenarios {
  with_levels(() => {
    app = play_as("ann", "challenge easy")
    press(app, "a", "You earn 3 stars.")
    saved = book_text()
    write_book(each("", "shopping list", saved.pad_end((1 << 20) + 1)))
    app.type_text("q")
    expect app.wait_for_exit(1s) == 2 and screen(app).contains(",alone,left\n{gone_error}")
  })
}

test "the warning goes when a win is put back" with scenarios {
  with_levels(() => {
    app = play_as("ann", "play")
    press(app, "awnasd", "3 stars, 3 tilts")
    write_book("shopping list")
    press(app, "n", "Gone from the book: 2 wins.")
    write_book(heading + first_win)
    press(app, "", "Gone from the book: 1 win.")
    expect enter("Ann", "--level 2 left down right").exit_code == 0
    expect becomes_true(1s, () => not screen(app).contains("Gone"))
    app.type_text("q")
    expect app.wait_for_exit(1s) == 0
  })
}

test "a book that can't be read isn't taken for empty, or for safe" with scenarios {
  with_levels(() => {
    (winner, idler) = (play_as("ann", "play"), play_as("ben", "play"))
    press(winner, "aw", "You earn 3 stars.")
    scenarios.main_host().edit_disk((edit disk) => disk.denied = ["club"])
    press(winner, "np", "Level 1    Tilts: 0")
    expect screen(winner).contains("3 stars, 2 tilts") and not screen(winner).contains("Gone")

    press(winner, "q", "{first_win}seedtray: the wins that may be gone from the book")
    idler.type_text("q")
    expect winner.wait_for_exit(1s) == 2 and idler.wait_for_exit(1s) == 0
  })
}

const book_is_missing = "Not saved: \"club\": no such file or folder"

test "a book that's moved during a game isn't begun again, and gets the win if it comes back"
    with scenarios {
  with_levels(() => {
    app = play_as("ann", "play")
    press(app, "aw", "You earn 3 stars.")
    scenarios.remove_file("club")
    press(app, "n", "Gone from the book: 1 win.")
    press(app, "asd", book_is_missing)

    if each(false, true) {
      write_book(heading + first_win)
      expect becomes_true(1s, () => book_text() == heading + two_wins)
      app.type_text("q")
      expect app.wait_for_exit(1s) == 0
    } else {
      press(app, "q", first_win + gone_error)
      expect screen(app).contains("left down right\nseedtray: the lines that aren't saved")
      expect app.wait_for_exit(1s) == 2 and scenarios.read_file("club") is none
    }
  })
}

// A way for Ann to win one of the first two levels.
data Way { level: EarlyLevel, stars: score.Stars }
type EarlyLevel = Int where 1 <= it <= 2

table keys_and_tilts(level: EarlyLevel, stars: score.Stars) -> (Str, Str) {
  1 | 1 => ("haw", "hinted,left up")
  1 | 2 => ("asw", "alone,left down up")
  1 | 3 => ("aw", "alone,left up")
  2 | 1 => ("hasd", "hinted,left down right")
  2 | 2 => ("dasd", "alone,right left down right")
  2 | 3 => ("asd", "alone,left down right")
}

fn Way.line(self) -> Text {
  "ANN,set 1 level {@level},{keys_and_tilts(@level, @stars).1}"
}

// What can happen while Ann plays.
type ClubEvent =
  | wins(Way)
  | typed_in(Way)
  | opened_in_editor
  | saved_from_editor
  | renamed
  | moved_away
  | moved_back

// A plain model of her book and her game.
data Club {
  text: Text = heading,
  is_away: Bool = false,
  in_editor: Text = heading,
  saved: List<Way> = [],
  waiting: List<Way> = [],
}

fn Club.has_as_good_as(self, way: Way) -> Bool {
  if @is_away { return false }
  for stars in way.stars..=3 {
    if @text.contains(Way { ..way, stars }.line()) { return true }
  }

  false
}

fn Club.gone_lines(self) -> List<Text> {
  [1, 2]
    .filter_map(level => copy @saved.filter(way => way.level == level).max_by(way => way.stars))
    .filter(best => not @has_as_good_as(best))
    .map(best => best.line())
}

fn Club.write(edit self, take text: Text) {
  write_book(text)
  (@text, @is_away) = (text, false)
  scenarios.wait(1s)
  for way in replace(edit @waiting, []) { @save(way) }
}

fn Club.win(edit self, way: Way) {
  if @has_as_good_as(way) { return }
  if @waiting.any(other => other.level == way.level and other.stars >= way.stars) { return }
  if @is_away { @waiting.push(way) } else { @save(way) }
}

fn Club.save(edit self, way: Way) {
  if not @has_as_good_as(way) { @text.add("{way.line()}\n") }
  @saved.push(way)
}

fn Club.expect_warning(self, app: HostProcess) {
  expect screen(app).contains(book_is_missing) == not @waiting.is_empty()
  if not @waiting.is_empty() { return }
  shown = screen(app).lines().map(row => row.trim()).filter(row => row.contains("Gone"))
  expect shown.join("")
    == ["", "Gone from the book: 1 win.", "Gone from the book: 2 wins."][@gone_lines().size]
}

test "whatever happens to the book, a game tells of just the wins that it has lost" (
  first: Way,
  events: List<ClubEvent>,
) with scenarios {
  with_levels(() => {
    var club = Club {}
    club.write(heading)
    app = play_as("ann", "play")
    for event in [ClubEvent.wins(first)][..] + events.first_items(10) {
      match event {
        :wins(way) => {
          press(app, if way.level == 1 { "pnp" } else { "pn" }, "Level {way.level}    Tilts: 0")
          club.expect_warning(app)
          press(app, keys_and_tilts(way.level, way.stars).0, "You earn")
          club.win(way)
          club.expect_warning(app)
        }
        :typed_in(way) => club.write("{club.text}{way.line()}\n")
        :opened_in_editor => club.in_editor = club.text
        :saved_from_editor => club.write(club.in_editor)
        :renamed => {
          _ = rename("--merge Ann Ben")
          if not club.is_away { club.text = club.text.replace("ANN", "BEN") }
        }
        :moved_away => if not club.is_away {
          scenarios.remove_file("club")
          club.is_away = true
        }
        :moved_back => club.write(club.text)
      }
    }

    app.type_text("q")
    lost = club.gone_lines() + club.waiting.map(way => way.line())
    expect app.wait_for_exit(1s) == if lost.is_empty() { 0 } else { 2 }
    lines = screen(app).lines().filter(row => row.starts_with("ANN,"))
    expect lines.sorted().join("\n") == lost.sorted().join("\n")
    expect (scenarios.read_file("club") is none) == club.is_away
    expect club.is_away or book_text() == club.text
  })
}

test "however a game saw its book, and whenever it's moved, no book is made without its lines"
    with scenarios {
  with_levels(() => {
    before = "{heading}BEN,set 1 level 1,alone,left up\n"
    is_there_at_the_start = each(true, false)
    if is_there_at_the_start { write_book(before) }
    app = play_as("ann", "play")
    if not is_there_at_the_start {
      write_book(before)
      press(app, "n", "Level 2 ")
    }

    press(app, "pa", "Level 1    Tilts: 1")
    _ = at_each_file_operation(
      60,
      () => press(app, "w", "You earn"),
      _ => scenarios.remove_file("club"),
    )

    app.type_text("q")
    exit_code = app.wait_for_exit(1s)
    if scenarios.read_file("club") is some(after) {
      expect exit_code == 0 and after == before + first_win
    } else {
      expect exit_code == 2 and screen(app).contains(first_win)
    }
  })
}
