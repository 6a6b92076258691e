// The screen that playing and editing share. At 80 by 24, it has room for the largest tray.
import unicode
import extra/term_ui as ui
import extra/tui { Style }
import ./grid { Square }
import ./level { Level }
import ./picture
import ./text_file { FileError }

const sidebar_columns = 26
const message_rows = 2

pub table Tone | style: Style {
  plain        | Style {}
  good         | Style { color: :green, bold: true }
  bad          | Style { color: :red, bold: true }
}

pub data Message { text: Text, tone: Tone = :plain }

// `keys` has each key's name and what it does. `notes` are rows at the top of the sidebar.
pub fn show(
  heading: Str,
  level: Level,
  cursor: Square?,
  keys: [(Str, Str)],
  message: Message,
  notes: [Text] = [],
) {
  ui.label(heading, style: Style { bold: true }, align: :center)
  ui.row(height: :fill, gap: 1, () => {
    ui.canvas((edit frame) => picture.paint(edit frame, level, cursor))
    ui.column(width: :fixed(sidebar_columns), () => {
      ui.spacer()
      for note in notes { ui.label(note, style: Style { bold: true }) }
      ui.canvas(
        height: :fixed(picture.legend_rows + 1),
        (edit frame) => picture.paint_legend(edit frame),
      )
      for (key, action) in keys {
        ui.row(() => {
          ui.label(key, style: Style { bold: true }, width: :fixed(8))
          ui.label(action)
        })
      }

      ui.spacer()
    })
  })

  ui.column(height: :fixed(message_rows), () => show_message(message))
}

fn show_message(message: Message) {
  ui.text(message.text, style: message.tone.style, align: :center)
}

// Takes either case, since Caps Lock is easy to hit.
pub fn is_letter_pressed(letter: Char) -> Bool {
  ui.is_pressed(:char(letter)) or ui.is_pressed(:char(letter.upper_ascii()))
}

pub table arrow_key(direction: grid.Direction) -> tui.Key {
  :left  => :left
  :right => :right
  :up    => :up
  :down  => :down
}

pub table letter_key(direction: grid.Direction) -> Char {
  :left  => 'a'
  :right => 'd'
  :up    => 'w'
  :down  => 's'
}

pub fn tilts(count: Int) -> Text { count.with_noun("tilt", "tilts") }

pub fn not_sure(positions: Size) -> Message {
  Message {
    text: "Not sure. I tried {positions.with_commas()} positions without a win, and gave up.",
  }
}

// Each of these two adds its warning below the rest of the screen.
pub fn show_gone(wins: Size) {
  show_message(Message { text: "Gone from the book: {wins.with_noun("win")}.", tone: :bad })
}

pub fn show_not_saved(problem: FileError) {
  ui.with_size(height: :fit, (columns, _) => show_message(not_saved(problem, columns)))
}

fn not_saved(problem: FileError, columns: Size) -> Message {
  text = fit_path(
    problem.path,
    message_rows * columns,
    path => warning(FileError { ..problem, path }, columns),
    warning => tui.wrap([tui.Run { text: warning }], columns).size <= message_rows,
  )

  Message { text, tone: :bad }
}

// A reason that would be split between two rows starts the second.
fn warning(problem: FileError, columns: Size) -> Text {
  text = "Not saved: {problem.message()}"
  start = text.strip_suffix(" {problem.reason()}") else return text
  is_split = tui.display_width(start) <= columns < tui.display_width(text)
  if is_split { "{start}\n{problem.reason()}" } else { text }
}

// Words a text around the path, which loses as much of its beginning as it must for the text to
// fit. It's given no more than `max_columns`.
pub fn fit_path(
  path: Str,
  max_columns: Size,
  word: fn(Str) -> Text,
  fits: fn(Str) -> Bool,
) -> Text {
  for columns in reverse 2..=max_columns {
    text = word(unicode.truncate_start(path, columns))
    if fits(text) { return text }
  }

  word("…")
}
