// The screen on which a level is made.
import extra/term_ui as ui
import extra/tui
import ./draft { Change, Draft }
import ./grid { Direction }
import ./layout { Message, is_letter_pressed, tilts }
import ./level { Level }
import ./play { Play }
import ./search { Verdict }
import ./text_file { FileError }

pub type Editor {
  title: Text,
  pub readonly draft: Draft,
  // What the last check found. It's dropped when the level changes.
  verdict: Verdict? = none,
  refusal: draft.Refusal? = none,
  // The game, while the maker is trying the level out.
  trial: Play? = none,
  pub save_problem: FileError? = none,
}
  // What it says of the level is true of the level as it is now.
  claim if @verdict is some(:hopeless(_)) { search.is_hopeless(@draft.level) }
  claim if @verdict is some(:solvable(moves)) { search.wins(@draft.level, moves) }
  claim if @verdict is some(:undecided(count)) {
    search.gives_up(@draft.level, search.usual_limit, count)
  }

pub fn Editor.new(title: Str, level: Level) -> Editor {
  proved require level.is_tidy()

  Editor { title, draft: Draft.new(level) }
}

const change_keys: List<(Char, Change)> = [
  ('1', :toggle_seed(:small)),
  ('2', :toggle_seed(:large)),
  ('3', :toggle_cup(:small)),
  ('4', :toggle_cup(:large)),
  (' ', :clear_square),
  ('[', :move_rim(:left)),
  (']', :move_rim(:right)),
  ('-', :move_rim(:up)),
  ('+', :move_rim(:down)),
  ('=', :move_rim(:down)),
  ('c', :suggest_cups),
]

const key_help = [
  ("←↑↓→", "move"),
  ("1 2", "small, large seed"),
  ("3 4", "small, large cup"),
  ("w a s d", "slot, wall, gap"),
  ("Space", "clear the square"),
  ("[ ]", "narrower, wider"),
  ("- +", "shorter, taller"),
  ("c", "choose cups for me"),
  ("h", "can it be won?"),
  ("p", "play it"),
  ("u", "undo"),
  ("q", "quit"),
]

pub fn show(edit editor: Editor) {
  if editor.trial is none {
    handle_keys(edit editor)
  } else if is_letter_pressed('q') or ui.is_pressed(:escape) {
    editor.trial = none
  }

  if edit editor.trial is some(trial) {
    play.show(edit trial, [("q", "back to the editor")])
  } else {
    ui.with_size(
      (columns, _) => layout.show(
        editor.heading(columns),
        editor.draft.level,
        editor.draft.cursor,
        key_help,
        editor.message(),
      )
    )
  }

  if editor.save_problem is some(problem) { layout.show_not_saved(problem) }
}

fn handle_keys(edit editor: Editor) {
  for direction in Direction.all {
    if ui.is_pressed(layout.arrow_key(direction)) { editor.draft.move_cursor(direction) }
    if is_letter_pressed(layout.letter_key(direction)) { editor.apply(:cycle_divider(direction)) }
  }

  for (key, change) in change_keys {
    if is_letter_pressed(key) { editor.apply(change) }
  }

  if is_letter_pressed('u') {
    editor.draft.undo()
    (editor.verdict, editor.refusal) = (none, none)
  }

  if is_letter_pressed('h') { editor.check() }
  if is_letter_pressed('p') { editor.trial = Play.new("Trying it out", editor.draft.level) }
  if is_letter_pressed('q') { ui.quit() }
}

fn Editor.apply(edit self, change: Change) {
  (@verdict, @refusal) = (none, none)
  @draft.apply(change) catch refusal { @refusal = refusal }
}

fn Editor.check(edit self) {
  @refusal = none
  if @verdict is none { @verdict = search.solve(@draft.level) }
}

fn Editor.heading(self, columns: Size) -> Text {
  Level { seeds, cups, .. } = @draft.level
  counts = grid.Kind.all.map(kind => "{seeds.count(kind)}/{cups.count(kind)} {kind.name}")
  layout.fit_path(
    @title,
    columns,
    title => "Editing {title}    Seeds/cups: {counts.join(", ")}",
    heading => tui.display_width(heading) <= columns,
  )
}

// Leaves out words that are only true while saving works.
fn Editor.if_saving(self, words: Str) -> Str {
  if @save_problem is none { words } else { "" }
}

fn Editor.message(self) -> Message {
  if @refusal is some(refusal) { return Message { text: refusal.message, tone: :bad } }
  verdict = @verdict else return Message {
    text: "Keys change the square that's marked by ◆."
      + @if_saving(" Your level is saved as you go."),
  }

  match verdict {
    :solvable([]) => Message {
      text: "No seed needs to move, so it isn't a puzzle yet.",
      tone: :bad,
    }
    :solvable(moves) => Message {
      text: "It can be won in {tilts(moves.size)}." + @if_saving(" Send the file to a friend!"),
      tone: :good,
    }
    :hopeless(_) if not @draft.level.can_slide() => Message {
      text: "It's hopeless: no seed can slide.",
      tone: :bad,
    }
    :hopeless(_) => Message {
      text: "It's hopeless: no tilts can sort it. Press c to choose cups that work.",
      tone: :bad,
    }
    :undecided(count) => layout.not_sure(count)
  }
}
