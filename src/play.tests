// A Session runs the view with no terminal.
import ./drawing
import ./samples { pitfall }

const left = "\x1b[D"
const down = "\x1b[B"

fn render(edit session: ui.Session, edit play: Play) -> Text {
  session.render((edit provider) => with ui.View = edit provider { show(edit play, []) }).text()
}

// Returns the screen once the seeds have come to rest.
fn screen_after(keys: Str, level: Str = pitfall) -> Text {
  var play = Play.new("Pitfall", drawing.parse(level)), session = ui.Session.new((80, 24))
  session.send_keys(keys)
  _ = render(edit session, edit play)
  while play.slide is not none {
    session.advance(frame_time)
    _ = render(edit session, edit play)
  }

  render(edit session, edit play)
}

test "the screen shows the score and the keys" {
  expect screen_after("").contains("Pitfall    Tilts: 0    Best possible: 1")
  expect screen_after(down).contains("Tilts: 1") and screen_after("").contains("undo")
}

test "arrows and letters tilt, and a win is praised" {
  expect screen_after(left).contains("All sorted in 1 tilt. Nobody can beat that!")
  expect screen_after("dA").contains("All sorted in 2 tilts. Well done!")
}

test "undo and restart put the screen back" {
  expect screen_after("sau") == screen_after("s")
  expect screen_after("sahr") == screen_after("")
}

test "a hint lasts until the seeds move" {
  expect screen_after("shs").contains("Try tilting up. You can win in 2 tilts.")
  expect screen_after("sadh").contains("It's hopeless from here. Undo 2 tilts")
  expect not screen_after("sahu").contains("hopeless")
  expect not screen_after("sha").contains("Try")
}

test "a level that can't be won says so at the start" {
  expect screen_after("", pitfall.replace("( )", "[ ]")).contains("This level is hopeless")
}

test "a level that's already sorted says so, and has no best score" {
  screen = screen_after("", "+---+\n|(o)|\n+---+")
  expect screen.contains("No seed needs to move.") and not screen.contains("Best possible")
}

test "a search that gave up is shown as not sure, and never as hopeless" {
  var play = Play.new("Pitfall", drawing.parse(pitfall)), session = ui.Session.new((80, 24))
  for direction in [Direction.down, :left] { play.tilt(direction) }
  play.hint = play.game.hint(limit: 1)
  screen = render(edit session, edit play)
  expect screen.contains("Not sure. I tried 2 positions") and not screen.contains("hopeless")

  // Those two are all that there are, but it gave up before it could tell.
  expect search.solve(play.game.level) == :hopeless(2) and not screen.contains("there are more")
}

test "a hint doesn't promise another way unless a search has found one" {
  var play = Play.new("Pitfall", drawing.parse(pitfall.replace("( )", "[ ]")))
  var session = ui.Session.new((80, 24))
  for direction in [Direction.down, :left, :right] { play.tilt(direction) }
  play.hint = play.game.hint(limit: 2)
  screen = render(edit session, edit play)
  expect not screen.contains("try another way")
  expect screen.contains("It's hopeless from here. Undo 2 tilts, but that may not be enough.")
}

test "seeds slide a square at a time, and the praise waits for them" {
  rim = "+---+---+---+"
  var play = Play.new("Runway", drawing.parse("{rim}\n|( )      o |\n{rim}"))
  var session = ui.Session.new((80, 24))
  session.send_keys("a")
  halfway = render(edit session, edit play)
  expect halfway.contains("(     )    ●") and not halfway.contains("All sorted")

  session.advance(frame_time)
  at_rest = render(edit session, edit play)
  expect at_rest.contains("(  ●  )") and at_rest.contains("All sorted")
}
