// A level that's being made in the editor, with its cursor and undo.
import ./cups
import ./grid { Direction, Kind, Layer, Square }
import ./level { Level }
import ./tray { Divider, Length, Tray }

// How hard a level is when the editor chooses its cups.
const suggested_tilts = 6

pub type Draft { pub readonly level: Level, pub readonly cursor: Square, past: List<Level> }
  // Nothing is ever outside the rim, where a saved drawing would lose it.
  claim @level.is_tidy() and every earlier in @past { earlier.is_tidy() }
  claim @level.tray.has(@cursor)

// Each change is made at the cursor, apart from the last two.
pub type Change =
  | toggle_seed(Kind)
  | toggle_cup(Kind)
  | clear_square
  // Turns an open side into a slot, a slot into a wall, and a wall into an open side.
  | cycle_divider(Direction)
  // Moves the right or the bottom rim one square in this direction.
  | move_rim(Direction)
  | suggest_cups

pub table Refusal | message: Str {
  rim_is_fixed    | "The rim is always a wall."
  size_limit      | "A tray is from 1 to 8 squares each way."
  nothing_slides  | "Add a seed that can slide first."
}

pub fn blank_level() -> Level {
  claim result.is_tidy()

  Level { tray: Tray.new(5, 4), seeds: Layer.empty(), cups: Layer.empty() }
}

pub fn Draft.new(level: Level) -> Draft {
  proved require level.is_tidy()

  Draft { level, cursor: Square { row: 0, column: 0 }, past: [] }
}

pub fn Draft.move_cursor(edit self, direction: Direction) {
  @cursor = @level.tray.neighbor(@cursor, direction) else return
}

pub fn Draft.apply(edit self, change: Change) {
  claim if fails { self == old self }
  claim @past == if @level == old @level { old @past } else { old @past + [old @level] }

  level = changed(@level, @cursor, change)
  if level == @level { return }
  @past.push(@level)
  @replace_level(level)
}

pub fn Draft.undo(edit self) {
  claim if (old @past).last() is some(last) { @level == last and @past + [last] == old @past }

  @replace_level(@past.pop() else return)
}

fn Draft.replace_level(edit self, level: Level) {
  proved require level.is_tidy()

  @level = level
  @cursor.row = min(@cursor.row, level.tray.height - 1)
  @cursor.column = min(@cursor.column, level.tray.width - 1)
}

fn changed(before: Level, square: Square, change: Change) -> Level {
  proved require before.is_tidy() and before.tray.has(square)
  claim if succeeds { result.is_tidy() }

  var level = before
  match change {
    :toggle_seed(kind) => toggle(edit level.seeds, square, kind)
    :toggle_cup(kind) => toggle(edit level.cups, square, kind)
    :clear_square => clear(edit level, square)
    :cycle_divider(direction) => {
      if level.tray.neighbor(square, direction) is none { fail Refusal.rim_is_fixed }
      level.tray.set_divider(square, direction, next_divider(level.tray.divider(square, direction)))
    }
    :move_rim(direction) => move_rim(edit level, direction)
    :suggest_cups => {
      choice =
        cups.choose(level.tray, level.seeds, suggested_tilts) else fail Refusal.nothing_slides
      level.cups = choice.cups
    }
  }

  level
}

fn toggle(edit layer: Layer, square: Square, kind: Kind) {
  layer.set(square, if layer.at(square) == kind { none } else { kind })
}

fn clear(edit level: Level, square: Square) {
  level.seeds.set(square, none)
  level.cups.set(square, none)
}

table next_divider(divider: Divider) -> Divider {
  :open => :slot
  :slot => :wall
  :wall => :open
}

fn move_rim(edit level: Level, direction: Direction) {
  claim if succeeds { level.is_tidy() }

  width = level.tray.width + Int(direction is :right) - Int(direction is :left)
  height = level.tray.height + Int(direction is :down) - Int(direction is :up)
  level.tray = level.tray.resized(
    Length.of(width) else fail Refusal.size_limit,
    Length.of(height) else fail Refusal.size_limit,
  )

  prove every square: Square {
    grid.squares[grid.side * square.row + square.column] == square
  }

  for done, square in grid.squares {
    invariant every other: Square {
      grid.side * other.row + other.column >= done
        or level.tray.has(other)
        or (level.seeds.at(other) is none and level.cups.at(other) is none)
    }

    if not level.tray.has(square) { clear(edit level, square) }
  }
}
