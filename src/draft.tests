import ./drawing
import ./search

type Step = move(Direction) | change(Change) | undo

fn draft_after(steps: [Step]) -> Draft {
  var draft = Draft.new(blank_level())
  for step in steps {
    match step {
      :move(direction) => draft.move_cursor(direction)
      :change(change) => draft.apply(change) catch _ {}
      :undo => draft.undo()
    }
  }

  draft
}

test "changes are made at the cursor" {
  draft = draft_after([
    :change(:toggle_seed(:large)),
    :change(:toggle_seed(:small)),
    :change(:cycle_divider(:right)),
    :move(:right),
    :change(:toggle_cup(:large)),
    :change(:cycle_divider(:down)),
    :change(:cycle_divider(:down)),
    :move(:down),
    :change(:toggle_cup(:small)),
    :change(:toggle_cup(:small)),
    :change(:move_rim(:up)),
    :change(:move_rim(:up)),
    :change(:move_rim(:left)),
  ])

  expect drawing.draw(draft.level).trim() == """
    +---+---+---+---+
    | o :[ ]        |
    +   +---+   +   +
    |               |
    +---+---+---+---+
    """
}

test "a change that can't be made is refused" {
  var draft = Draft.new(drawing.parse("+---+\n| o |\n+---+"))
  expect draft.apply(:cycle_divider(:up)) fails :rim_is_fixed
  expect draft.apply(:move_rim(:left)) fails :size_limit
  expect draft.apply(:suggest_cups) fails :nothing_slides
  for _ in 1..8 { draft.apply(:move_rim(:down)) }
  expect draft.apply(:move_rim(:down)) fails :size_limit
}

test "shrinking the tray takes its last seeds away, and undo brings them back" {
  level = drawing.parse("+---+---+\n| o :[O]|\n+---+---+")
  var draft = Draft.new(level)
  draft.move_cursor(:right)
  draft.apply(:move_rim(:left))
  expect draft.level == drawing.parse("+---+\n| o |\n+---+") and draft.cursor.column == 0
  draft.undo()
  expect draft.level == level
}

test "whatever is made, a friend reads the same level, and it can all be undone" (
  steps: List<Step>,
) {
  var draft = draft_after(steps.first_items(60))
  expect drawing.parse(drawing.draw(draft.level)) == draft.level
  expect draft.level.tray.has(draft.cursor)
  for _ in 0..60 { draft.undo() }
  expect draft.level == blank_level()
}

test "suggested cups make a level that can be won" (steps: List<Step>) {
  var draft = draft_after(steps.first_items(60))
  draft.apply(:suggest_cups) catch :nothing_slides { return }
  expect search.solve(draft.level) is :solvable(moves) and moves.size > 0
}
