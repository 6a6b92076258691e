// A game whose saved bests go from the book, or whose book is moved.
import server/scenarios { becomes_true }
import ./club {
  book_is_missing, book_text, enter, first_win, gone_error, heading, play_as, two_wins, write_book,
}
import ./machine { at_each_file_operation, press, screen, with_levels }

test "a win that's wiped from the book is warned of and printed, but not put back" with scenarios {
  with_levels(() => {
    write_book(heading)
    app = play_as("ann", "play")
    press(app, "aw", "You earn 3 stars.")
    write_book(heading)
    if each(false, true) { press(app, "n", "Gone from the book: 1 win.") }

    exit_code = each(2, 143)
    if exit_code == 2 { app.type_text(each("q", "\x03")) } else { app.signal(:term) }
    expect app.wait_for_exit(1s) == exit_code and screen(app).contains(first_win + gone_error)
    expect book_text() == heading
  })
}

test "a win is gone if something else takes the book's place" with scenarios {
  with_levels(() => {
    app = play_as("ann", "challenge easy")
    press(app, "a", "You earn 3 stars.")
    saved = book_text()
    write_book(each("", "shopping list", saved.pad_end((1 << 20) + 1)))
    app.type_text("q")
    expect app.wait_for_exit(1s) == 2 and screen(app).contains(",alone,left\n{gone_error}")
  })
}

test "the warning goes when a win is put back" with scenarios {
  with_levels(() => {
    app = play_as("ann", "play")
    press(app, "awnasd", "3 stars, 3 tilts")
    write_book("shopping list")
    press(app, "n", "Gone from the book: 2 wins.")
    write_book(heading + first_win)
    press(app, "", "Gone from the book: 1 win.")
    expect enter("Ann", "--level 2 left down right").exit_code == 0
    expect becomes_true(1s, () => not screen(app).contains("Gone"))
    app.type_text("q")
    expect app.wait_for_exit(1s) == 0
  })
}

test "a book that can't be read isn't taken for empty, or for safe" with scenarios {
  with_levels(() => {
    (winner, idler) = (play_as("ann", "play"), play_as("ben", "play"))
    press(winner, "aw", "You earn 3 stars.")
    scenarios.main_host().edit_disk((edit disk) => disk.denied = ["club"])
    press(winner, "np", "Level 1    Tilts: 0")
    expect screen(winner).contains("3 stars, 2 tilts") and not screen(winner).contains("Gone")

    press(winner, "q", "{first_win}seedtray: the wins that may be gone from the book")
    idler.type_text("q")
    expect winner.wait_for_exit(1s) == 2 and idler.wait_for_exit(1s) == 0
  })
}

test "a book that's moved during a game isn't begun again, and gets the win if it comes back"
    with scenarios {
  with_levels(() => {
    app = play_as("ann", "play")
    press(app, "aw", "You earn 3 stars.")
    scenarios.remove_file("club")
    press(app, "n", "Gone from the book: 1 win.")
    press(app, "asd", book_is_missing)

    if each(false, true) {
      write_book(heading + first_win)
      expect becomes_true(1s, () => book_text() == heading + two_wins)
      app.type_text("q")
      expect app.wait_for_exit(1s) == 0
    } else {
      press(app, "q", first_win + gone_error)
      expect screen(app).contains("left down right\nseedtray: the lines that aren't saved")
      expect app.wait_for_exit(1s) == 2 and scenarios.read_file("club") is none
    }
  })
}

test "however a game saw its book, and whenever it's moved, no book is made without its lines"
    with scenarios {
  with_levels(() => {
    before = "{heading}BEN,set 1 level 1,alone,left up\n"
    is_there_at_the_start = each(true, false)
    if is_there_at_the_start { write_book(before) }
    app = play_as("ann", "play")
    if not is_there_at_the_start {
      write_book(before)
      press(app, "n", "Level 2 ")
    }

    press(app, "pa", "Level 1    Tilts: 1")
    _ = at_each_file_operation(
      60,
      () => press(app, "w", "You earn"),
      _ => scenarios.remove_file("club"),
    )

    app.type_text("q")
    exit_code = app.wait_for_exit(1s)
    if scenarios.read_file("club") is some(after) {
      expect exit_code == 0 and after == before + first_win
    } else {
      expect exit_code == 2 and screen(app).contains(first_win)
    }
  })
}
