// make, which joins the editor to its file.
import cli
import extra/term_ui as ui
import ../draft
import ../drawing
import ../editor { Editor }
import ../level_file { LevelFile }
import ./exit
import ./full_screen

const save_interval = 250ms

pub fn make_level(named: cli.File) -> u8 {
  file = LevelFile.open(named.path(), draft.blank_level())
  var bench = Workbench { editor: Editor.new(named.text(), file.level), file }
  ending = full_screen.run(edit bench, (edit state, edit provider) => with ui.View = edit provider {
    state.autosave()
    editor.show(edit state.editor)
  })

  if bench.save_or_print() { ending.exit_code() } else { exit.error }
}

type Workbench { editor: Editor, file: LevelFile }

fn Workbench.autosave(edit self) {
  if ui.every("save", save_interval) { @try_to_save() }

  // Ctrl-Z stops the timer, and the maker may go on to send the file.
  ui.intercept_keys(event => {
    if event is :key(:char('z'), :ctrl) { @try_to_save() }
    false
  })
}

// Editing goes on after a save fails, and the save is tried again.
fn Workbench.try_to_save(edit self) {
  @editor.save_problem = none
  @file.save(@editor.draft.level) catch e { @editor.save_problem = e }
}

// Prints the level if it isn't in its file after one more try. Returns true if it's there.
fn Workbench.save_or_print(edit self) -> Bool {
  @file.save(@editor.draft.level) catch e {
    Console.print(drawing.draw(@editor.draft.level).trim_end())
    Log.line("seedtray: the level isn't saved, so it's printed above: {e.message()}")
    return false
  }

  true
}
