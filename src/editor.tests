// A Session runs the view with no terminal.
import random
import ./drawing
import ./model

const right = "\x1b[C"

fn render(edit session: ui.Session, edit editor: Editor) -> Text {
  session.render((edit provider) => with ui.View = edit provider { show(edit editor) }).text()
}

fn edited(keys: Str) -> (Editor, Text) {
  var editor = Editor.new("mine", draft.blank_level()), session = ui.Session.new((80, 24))
  session.send_keys(keys)
  screen = render(edit session, edit editor)
  (editor, screen)
}

fn screen_after(keys: Str) -> Text { edited(keys).1 }

test "keys build a level" {
  (editor, screen) = edited("---+[[3d{right}4ss{right}2{right}1 1")
  expect drawing.draw(editor.draft.level).trim() == """
    +---+---+---+
    |( ):[ ]  o |
    +   +---+   +
    |           |
    +---+---+---+
    """

  expect screen.contains("Editing mine    Seeds/cups: 1/1 small, 0/1 large")
  expect screen.count("◆") == 5
}

test "a check's answer lasts until the level changes" {
  expect screen_after("h").contains("isn't a puzzle yet")
  expect screen_after("1h").contains("It's hopeless")
  expect screen_after("3{right}1h{right}").contains("It can be won in 1 tilt.")
  expect not screen_after("3{right}1h2").contains("It can be won")
  expect not screen_after("3{right}1hu").contains("It can be won")
  expect screen_after("1ch").contains("It can be won")
}

test "a check doesn't suggest choosing cups when no seed can slide" {
  walled_in = "[[[---1dd{right}3"
  expect screen_after("{walled_in}c").contains("Add a seed that can slide first.")
  screen = screen_after("{walled_in}h")
  expect screen.contains("It's hopeless: no seed can slide.") and not screen.contains("Press c")
}

test "in a hopeless level, the advice works, or else no seed can slide" (seed: u64) {
  var rng = random.new(seed)
  level = model.random_level(edit rng, max_length: 3)
  var editor = Editor.new("mine", level), session = ui.Session.new((80, 24))
  session.send_keys("h")
  screen = render(edit session, edit editor)

  positions = model.distances(level.tray, level.seeds).keys()
  is_hopeless = not positions.any(seeds => model.is_sorted(seeds, level.cups))
  if screen.contains("Press c") {
    session.send_keys("ch")
    expect render(edit session, edit editor).contains("It can be won")
  }

  expect screen.contains("Press c") == (is_hopeless and positions.size > 1)
  expect screen.contains("no seed can slide") == (is_hopeless and positions.size == 1)
}

test "a refusal is explained" {
  expect screen_after("w").contains("The rim is always a wall.")
}

test "trying a level out leaves it as it was" {
  expect screen_after("3{right}1pa").contains("All sorted in 1 tilt")
  expect screen_after("3{right}1pa2q") == screen_after("3{right}1")
}

test "all the keys are listed beside the largest tray" {
  screen = screen_after("]]]++++")
  expect key_help.all(((_, action)) => screen.contains(action)) and screen.contains("┛")
}

// `choice` picks one of the keys that the screen listens for.
type Step { choice: u8, is_saved: Bool }

test "every screen warns just when saving fails, and still shows the whole tray" (
  steps: List<Step>,
) {
  var editor = Editor.new("mine", draft.blank_level()), session = ui.Session.new((80, 24))
  session.send_keys("3{right}1" + each("", "p", "+p", "]]]++++p"))
  _ = render(edit session, edit editor)
  for step in steps.first_items(10) {
    editor.save_problem = if step.is_saved {
      none
    } else {
      FileError { path: "mine", problem: :disk(:full) }
    }

    events = session.active_events()
    session.send_event(events[step.choice % events.size])
    screen = render(edit session, edit editor)
    if session.has_quit() { return }
    expect screen.contains("Not saved") == not step.is_saved
    expect screen.contains("the disk is full") == not step.is_saved

    // The editor's cursor may cover a corner.
    expect screen.contains("◆") or ["┏", "┓", "┗", "┛"].all(corner => screen.contains(corner))
  }
}

test "a failing save hides nothing that the screen would say, but for its two promises" (
  choices: List<u8>,
) {
  var editor = Editor.new("mine", draft.blank_level()), session = ui.Session.new((80, 24))
  session.send_keys(each("", "]]]++++") + each("", "c", "h", "1h", "3{right}1h"))
  problem = FileError { path: "folder/".repeat(each(0, 30)) + "mine", problem: :disk(:full) }
  for choice in choices.first_items(4) + [0] {
    usual = render(edit session, edit editor)
    if session.has_quit() { return }
    editor.save_problem = problem
    failing = render(edit session, edit editor)
    editor.save_problem = none

    rows = failing.lines().map(row => row.trim())
    message_rows = usual.lines()[22..]
    for row in message_rows {
      said =
        row.replace("Send the file to a friend!", "").replace("Your level is saved as you go.", "")
      expect said.is_blank() or rows.has(said.trim())
    }

    for (_, action) in key_help { expect failing.contains(action) == usual.contains(action) }
    expect failing.contains("Not saved: \"") and failing.contains("mine\": the disk is full")
    expect not failing.contains("Make the window bigger")

    events = session.active_events()
    session.send_event(events[choice % events.size])
  }
}
