// A game that can't save its bests.
import server/scenarios { becomes_true }
import ./club { book_text, book_with_room, heading, play_as, two_wins, write_book }
import ./machine { press, rim, screen, set_free_bytes, with_levels }

test "a best that isn't saved is warned of on later levels too, until it is" with scenarios {
  with_levels(() => {
    app = play_as("ann", "play")
    set_free_bytes(0)
    for (keys, expected) in [("aw", "You earn"), ("n", "Level 2"), ("asdp", "3 stars, 2 tilts")] {
      press(app, keys, expected)
      expect screen(app).contains("Not saved: \"club\": the disk is full")
    }

    set_free_bytes(1 << 20)
    expect becomes_true(1s, () => not screen(app).contains("Not saved"))
    expect book_text() == heading + two_wins
    app.type_text("q")
    expect app.wait_for_exit(1s) == 0
  })
}

test "leaving tries once more, and then prints the unsaved lines" with scenarios {
  with_levels(() => {
    app = play_as("ann", "play")
    set_free_bytes(0)
    press(app, "awrawraswnasd", "3 stars, 3 tilts")
    has_room = each(false, true)
    if has_room { set_free_bytes(1 << 20) }
    press(app, each("q", "\x03"), "To carry on")
    expect (app.wait_for_exit(1s) == 2) == not has_room
    expect screen(app).contains(two_wins) == not has_room
    expect screen(app).count("ANN,") == if has_room { 0 } else { 2 }
    expect (book_text() == heading + two_wins) == has_room
  })
}

test "a game that's stopped by a signal prints its unsaved lines too" with scenarios {
  with_levels(() => {
    app = play_as("ann", "play")
    set_free_bytes(0)
    press(app, "awnasd", "3 stars, 3 tilts")
    app.signal(:term)
    expect app.wait_for_exit(1s) == 143 and screen(app).contains(two_wins)
  })
}

test "a full book takes the lines that fit, and a win that's no better needs no room"
    with scenarios {
  with_levels(() => {
    [short, long] = two_wins.lines() else panic("there are two")
    write_book(book_with_room(short.size + 1))
    app = play_as("ann", "play --level 2")
    press(app, "asd", "Not saved: \"club\": the book is too full")
    press(app, "pawraw", "3 stars, 2 tilts")
    press(app, "q", long)
    expect app.wait_for_exit(1s) == 2 and not screen(app).contains(short)
    expect book_text() == book_with_room(short.size + 1) + "{short}\n"
  })
}

test "a book that's replaced by something else during a game is left alone" with scenarios {
  with_levels(() => {
    app = play_as("ann", "challenge easy")
    write_book("shopping list")
    press(app, "a", "Not saved: \"club\": it isn't a scorebook")
    press(app, "q", "ANN,{rim}/|( ):[ ]  o   O |/{rim},alone,left")
    expect app.wait_for_exit(1s) == 2 and book_text() == "shopping list"
  })
}
