import random { Rng }
import ./generate
import ./grid { Direction }
import ./model
import ./samples { player }
import ./score { Entry }

// These are in ASCII order.
const names = ["10", "9", "AN", "ANN", "B"]

// Many of its lines are wins, often with tilts to spare.
fn random_book(edit rng: Rng) -> Book {
  lines = List.filled_by(rng.below(16), i => {
    (set, number) = (rng.between(1, 2), rng.between(1, 2))
    puzzle = generate.generate(set, number)
    detour = List.filled_by(rng.below(3), _ => Direction.all[rng.below(4)])
    Line {
      number: i + 2,
      entry: Entry {
        player: player(names[rng.below(names.size)]),
        place: if rng.chance(0.1) { :challenge(puzzle.level) } else { :numbered(set, number) },
        manner: if rng.chance(0.3) { :hinted } else { :alone },
        tilts: detour + puzzle.solution + detour,
      },
    }
  })

  Book { has_heading: true, lines }
}

// Returns the stars and the tilts of a player's best on a level of set 1, by the slow model.
fn slow_best(book: Book, name: Str, number: Int) -> (Int, Int)? {
  level = generate.generate(1, number).level
  scores = book.lines.filter_map(line => {
    if line.entry.player.name != name or line.entry.place != :numbered(1, number) { return none }
    tilts = (try model.winning_tilts(level, line.entry.tilts)).size
    some((model.stars(level, tilts, line.entry.manner == :hinted), tilts))
  })

  try scores.max_by(((stars, tilts)) => (stars, -tilts))
}

// A player's rank is one more than the number of players who did better.
fn slow_rows(merits: [(Str, Int, Text)]) -> List<Text> {
  var rows = List<Text>()
  for rank in 1..=merits.size {
    for (name, merit, summary) in merits {
      if merits.count(other => other.1 > merit) + 1 == rank {
        rows.push("{rank}. {name}: {summary}")
      }
    }
  }

  rows
}

test "the tables are those that the slow model gives" (seed: u64) {
  var rng = random.new(seed)
  book = random_book(edit rng)
  var on_level = List<(Str, Int, Text)>(), in_set = List<(Str, Int, Text)>()
  for name in names {
    if slow_best(book, name, 2) is some((stars, tilts)) {
      on_level.push((name, 100 * stars - tilts, "{stars.with_noun("star")}, {tilts} tilts"))
    }

    bests = [1, 2].filter_map(number => slow_best(book, name, number))
    total = bests.sum(best => best.0)
    if total > 0 {
      in_set.push((name, total, "{total.with_noun("star")}, {bests.size.with_noun("level")}"))
    }
  }

  expect level_table(book, :numbered(1, 2)).rows == slow_rows(on_level)
  expect set_table(book, 1).rows == slow_rows(in_set)

  false_wins = book.lines.filter(
    line => line.entry.place is :numbered(1, number)
      and model.winning_tilts(generate.generate(1, number).level, line.entry.tilts) is none
  )
  expect set_table(book, 1).false_wins.sorted() == false_wins.map(line => line.number)
}
