// Works out who has won what, by playing a scorebook's lines through.
import ./book { Book, Line }
import ./generate { LevelNumber }
import ./score { Place, Player, Referee, Score, Win }

// What the lines for one level come to. A false win is given by its line's number.
data Results { bests: Map<Player, Win>, false_wins: List<Size> }

fn results(lines: [Line], referee: Referee) -> Results {
  // Each best is a win of this level, from one of that player's own lines.
  claim every player, best in result.bests {
    best.entry.player == player and any line in lines { referee.judge(line.entry) == best }
  }

  // No win is overlooked, and none is better than its player's best.
  claim every line in lines {
    if referee.judge(line.entry) is some(win) {
      result.bests.get(line.entry.player) is some(best) and not win.score.beats(best.score)
    }
  }

  var bests = Map<Player, Win>(), false_wins = List<Size>()
  for line in lines {
    if referee.judge(line.entry) is some(win) {
      if win.score.is_new_best(bests.get(line.entry.player)?.score) {
        bests[line.entry.player] = win
      }
    } else if line.entry.place == referee.place {
      false_wins.push(line.number)
    }
  }

  Results { bests, false_wins }
}

pub fn best_of(book: Book, referee: Referee, player: Player) -> Score? {
  claim if result is some(best) {
    any line in book.lines {
      line.entry.player == player and referee.judge(line.entry)?.score == best
    }
  }

  claim every line in book.lines {
    if line.entry.player == player and referee.judge(line.entry) is some(win) {
      result is some(best) and not win.score.beats(best)
    }
  }

  own_lines =
    book.lines.filter(line => line.entry.player == player and line.entry.place == referee.place)
  results(own_lines, referee).bests.get(player)?.score
}

// Whatever is added to a book, nobody's best is lost, or gets worse.
pub proof fn no_best_is_worsened(before: [u8], after: [u8], referee: Referee, player: Player) {
  require book.keeps_lines(before, after)
  claim if book.parse(before) is some(was)
      and book.parse(after) is some(now)
      and best_of(was, referee, player) is some(had) {
    best_of(now, referee, player) is some(has)
      and has.stars >= had.stars
      and (has.stars > had.stars or has.tilts <= had.tilts)
  }

  book.no_entry_is_lost(before, after)
}

// Nor is one by a rename, where it goes with the name, even if that makes two players one.
pub proof fn no_best_is_lost_in_a_rename(
  before: [u8],
  after: [u8],
  from: Player,
  to: Player,
  referee: Referee,
  player: Player,
) {
  require book.changes_only_names(before.parts('\n'), after.parts('\n'), from, to)
  claim if book.parse(before) is some(was)
      and book.parse(after) is some(now)
      and best_of(was, referee, player) is some(had) {
    best_of(now, referee, if player == from { to } else { player }) is some(has)
      and has.stars >= had.stars
      and (has.stars > had.stars or has.tilts <= had.tilts)
  }

  book.only_the_player_changes(before, after, from, to)
}

// Returns the lowest level of the set that the player hasn't won.
pub fn first_unwon(book: Book, player: Player, set: Int) -> LevelNumber {
  own_lines = book.lines.filter(line => line.entry.player == player)
  by_place = own_lines.group_by(line => line.entry.place)
  var number: LevelNumber = 1
  while by_place.get(:numbered(set, number)) is some(lines) {
    if results(lines, Referee.new(:numbered(set, number))).bests.is_empty() { break }
    number += 1
  }

  number
}

pub data Table { rows: List<Text>, false_wins: List<Size> }

pub fn level_table(book: Book, place: Place) -> Table {
  Results { bests, false_wins } = results(book.lines, Referee.new(place))
  standings = bests.map((player, best) => Standing {
    player,
    order: (-best.score.stars, best.score.tilts),
    summary: best.score.text(),
  })

  Table { rows: ranked(standings), false_wins }
}

type Total { stars: Int = 0, levels: Int = 0 }

pub fn set_table(book: Book, set: Int) -> Table {
  var totals = Map<Player, Total>(), false_wins = List<Size>()
  for place, lines in book.lines.group_by(line => line.entry.place) {
    if not place.is_in(set) { continue }
    found = results(lines, Referee.new(place))
    false_wins.extend(found.false_wins)
    for player, best in found.bests {
      edit total = totals.get_or_insert(player, Total {})
      total.stars += best.score.stars
      total.levels += 1
    }
  }

  standings = totals.map((player, total) => Standing {
    player,
    order: (-total.stars, 0),
    summary: "{score.stars(total.stars)}, {total.levels.with_noun("level")}",
  })

  Table { rows: ranked(standings), false_wins }
}

// The lowest `order` comes first, and equal ones share a rank.
type Standing { player: Player, order: (Int, Int), summary: Text }

fn ranked(standings: [Standing]) -> List<Text> {
  sorted = standings.sorted_by(standing => (standing.order, standing.player.name[..]))
  sorted.map(standing => {
    ahead = sorted.partition_point(other => other.order < standing.order)
    "{ahead + 1}. {standing.player}: {standing.summary}"
  })
}
