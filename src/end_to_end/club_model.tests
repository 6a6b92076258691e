// Compares a game with a plain model of it, while its book is edited, renamed and moved.
import server/scenarios { HostProcess }
import ../score
import ./club { book_is_missing, book_text, heading, play_as, rename, write_book }
import ./machine { press, screen, with_levels }

// A way for Ann to win one of the first two levels.
data Way { level: EarlyLevel, stars: score.Stars }
type EarlyLevel = Int where 1 <= it <= 2

table keys_and_tilts(level: EarlyLevel, stars: score.Stars) -> (Str, Str) {
  1 | 1 => ("haw", "hinted,left up")
  1 | 2 => ("asw", "alone,left down up")
  1 | 3 => ("aw", "alone,left up")
  2 | 1 => ("hasd", "hinted,left down right")
  2 | 2 => ("dasd", "alone,right left down right")
  2 | 3 => ("asd", "alone,left down right")
}

fn Way.line(self) -> Text {
  "ANN,set 1 level {@level},{keys_and_tilts(@level, @stars).1}"
}

// What can happen while Ann plays.
type ClubEvent =
  | wins(Way)
  | typed_in(Way)
  | opened_in_editor
  | saved_from_editor
  | renamed
  | moved_away
  | moved_back

// A plain model of her book and her game.
data Club {
  text: Text = heading,
  is_away: Bool = false,
  in_editor: Text = heading,
  saved: List<Way> = [],
  waiting: List<Way> = [],
}

fn Club.has_as_good_as(self, way: Way) -> Bool {
  if @is_away { return false }
  for stars in way.stars..=3 {
    if @text.contains(Way { ..way, stars }.line()) { return true }
  }

  false
}

fn Club.gone_lines(self) -> List<Text> {
  [1, 2]
    .filter_map(level => copy @saved.filter(way => way.level == level).max_by(way => way.stars))
    .filter(best => not @has_as_good_as(best))
    .map(best => best.line())
}

fn Club.write(edit self, take text: Text) {
  write_book(text)
  (@text, @is_away) = (text, false)
  scenarios.wait(1s)
  for way in replace(edit @waiting, []) { @save(way) }
}

fn Club.win(edit self, way: Way) {
  if @has_as_good_as(way) { return }
  if @waiting.any(other => other.level == way.level and other.stars >= way.stars) { return }
  if @is_away { @waiting.push(way) } else { @save(way) }
}

fn Club.save(edit self, way: Way) {
  if not @has_as_good_as(way) { @text.add("{way.line()}\n") }
  @saved.push(way)
}

fn Club.expect_warning(self, app: HostProcess) {
  expect screen(app).contains(book_is_missing) == not @waiting.is_empty()
  if not @waiting.is_empty() { return }
  shown = screen(app).lines().map(row => row.trim()).filter(row => row.contains("Gone"))
  expect shown.join("")
    == ["", "Gone from the book: 1 win.", "Gone from the book: 2 wins."][@gone_lines().size]
}

test "whatever happens to the book, a game tells of just the wins that it has lost" (
  first: Way,
  events: List<ClubEvent>,
) with scenarios {
  with_levels(() => {
    var club = Club {}
    club.write(heading)
    app = play_as("ann", "play")
    for event in [ClubEvent.wins(first)][..] + events.first_items(10) {
      match event {
        :wins(way) => {
          press(app, if way.level == 1 { "pnp" } else { "pn" }, "Level {way.level}    Tilts: 0")
          club.expect_warning(app)
          press(app, keys_and_tilts(way.level, way.stars).0, "You earn")
          club.win(way)
          club.expect_warning(app)
        }
        :typed_in(way) => club.write("{club.text}{way.line()}\n")
        :opened_in_editor => club.in_editor = club.text
        :saved_from_editor => club.write(club.in_editor)
        :renamed => {
          _ = rename("--merge Ann Ben")
          if not club.is_away { club.text = club.text.replace("ANN", "BEN") }
        }
        :moved_away => if not club.is_away {
          scenarios.remove_file("club")
          club.is_away = true
        }
        :moved_back => club.write(club.text)
      }
    }

    app.type_text("q")
    lost = club.gone_lines() + club.waiting.map(way => way.line())
    expect app.wait_for_exit(1s) == if lost.is_empty() { 0 } else { 2 }
    lines = screen(app).lines().filter(row => row.starts_with("ANN,"))
    expect lines.sorted().join("\n") == lost.sorted().join("\n")
    expect (scenarios.read_file("club") is none) == club.is_away
    expect club.is_away or book_text() == club.text
  })
}
