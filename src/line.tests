// Slides a drawing of a line to the left. Each square is o, O or a period, and comes after its
// divider, which is |, : or a space.
fn slid(drawing: Str) -> Text {
  var seeds = Line { small: 0, large: 0 }, barriers = Barriers { walls: 0, slots: 0 }
  for at, symbol in drawing.bytes {
    bit = u8(1) << (at / 2)
    match symbol {
      'o' => seeds.small |= bit
      'O' => seeds.large |= bit
      '|' => barriers.walls |= bit
      ':' => barriers.slots |= bit
      else => {}
    }
  }

  after = slide(seeds, barriers)
  var redrawn = ""
  for depth in 0..drawing.size / 2 {
    redrawn.add(drawing[2 * depth..2 * depth + 1])
    redrawn.add(
      if has(after.small, depth) { "o" } else if has(after.large, depth) { "O" } else { "." }
    )
  }

  redrawn
}

test "seeds slide until they're blocked" {
  expect slid("|. . . . . . . O") == "|O . . . . . . ."
  expect slid("|. o . O . . o .") == "|o O o . . . . ."
  expect slid("|. o|. . O|. . o") == "|o .|O . .|o . ."
}

test "a slot lets small seeds through" { expect slid("|. . .:o . o") == "|o o .:. . ." }

test "a large seed at a slot holds back the small ones behind it" {
  expect slid("|. . .:o . O o o") == "|o . .:O o o . ."
}

test "small seeds wait behind a slot when there's no room past it" {
  expect slid("|.:. o o O") == "|o:o O . ."
}
