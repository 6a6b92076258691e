// What a win is worth.
import ./game { Game }
import ./generate { LevelNumber }
import ./grid { Direction }
import ./layout
import ./level { Level }
import ./search { seeds_after, takes_at_least, wins }

const max_name_size = 16

// The name is in capitals.
pub type Player { pub readonly name: Text }
  claim 1 <= @name.size <= max_name_size
  claim every byte in @name.bytes { byte is 'A'..='Z' | '0'..='9' }

pub Player is Shown {
  fn text(self) -> Text { @name }
}

pub Player is FromText {
  misfit = "must be 1 to 16 letters or digits"

  fn read(text: Str) -> Player? { Player.named(text) }
}

pub fn Player.named(name: Str) -> Player? {
  claim (result is not none) == is_name(name.bytes)
  claim if result is some(player) { spells(name.bytes, player) }

  is_valid =
    1 <= name.size <= max_name_size and name.bytes.all(byte => byte.is_letter() or byte.is_digit())
  if is_valid { Player { name: name.upper_ascii() } } else { none }
}

pub spec fn is_name(written: [u8]) -> Bool {
  1 <= written.size <= max_name_size
    and every byte in written { byte is 'a'..='z' | 'A'..='Z' | '0'..='9' }
}

// It's the player's name, in either case.
pub spec fn spells(written: [u8], player: Player) -> Bool {
  written.size == player.name.size
    and every at, byte in written { byte.upper_ascii() == player.name.bytes[at] }
}

// Says which level is meant. A challenge is known by its tray, seeds and cups.
pub type Place = numbered(set: Int, number: LevelNumber) | challenge(Level)

pub fn Place.is_in(self, set: Int) -> Bool { self is :numbered(own_set, _) and own_set == set }

pub type Manner = alone | hinted

// What somebody says that they did. Only `Referee.judge` can tell whether it's a win.
pub data Entry { player: Player, place: Place, manner: Manner, tilts: List<Direction> }

pub type Stars = Int where 1 <= it <= 3

pub data Score { stars: Stars, tilts: Size }

pub fn Score.beats(self, other: Score) -> Bool {
  @stars > other.stars or (@stars == other.stars and @tilts < other.tilts)
}

pub fn Score.is_new_best(self, best: Score?) -> Bool { @beats(best else return true) }

pub fn Score.text(self) -> Text { "{stars(@stars)}, {layout.tilts(@tilts)}" }

pub fn stars(count: Int) -> Text { count.with_noun("star") }

// An entry that has been played through. It has only the tilts that counted.
pub type Win { pub readonly entry: Entry, pub readonly score: Score, pub readonly level: Level }
  // The tilts really win the level, which didn't start solved.
  claim wins(@level, @entry.tilts) and not @level.is_solved()
  claim if @entry.place is :challenge(drawn) { @level == drawn }
  claim @score.tilts == @entry.tilts.size
  claim (@score.stars == 1) == (@entry.manner == :hinted)
  // Nobody can beat three stars.
  claim if @score.stars == 3 { takes_at_least(@level, @score.tilts) }

// Judges the entries for one level, so that it's only generated and searched once.
pub type Referee {
  pub readonly place: Place,
  pub readonly level: Level,
  // This is "Best possible".
  fewest: Size?,
}
  claim if @place is :challenge(drawn) { @level == drawn }
  claim if @fewest is some(fewest) { takes_at_least(@level, fewest) }

pub fn Referee.new(place: Place) -> Referee {
  claim result.place == place
  claim if place is :numbered(set, number) {
    any generate.generate(from, which) returned puzzle {
      from == set and which == number and result.level == puzzle.level
    }
  }

  level = match place {
    :numbered(set, number) => generate.generate(set, number).level
    :challenge(drawn) => drawn
  }

  fewest: Size? = if search.solve(level) is :solvable(moves) { moves.size } else { none }
  Referee { place, level, fewest }
}

// Returns none unless the entry is for this level, and wins it.
pub fn Referee.judge(self, entry: Entry) -> Win? {
  claim (result is not none) == (entry.place == @place and is_a_win(@level, entry.tilts))
  claim if result is some(win) {
    win.level == @level and win.entry == Entry { ..entry, tilts: win.entry.tilts }
  }

  if entry.place != @place { return none }
  tilts = try winning_tilts(@level, entry.tilts)
  earned: Stars = match entry.manner {
    :hinted => 1
    :alone => if tilts.size == @fewest { 3 } else { 2 }
  }

  Win {
    score: Score { stars: earned, tilts: tilts.size },
    entry: Entry { ..entry, tilts },
    level: @level,
  }
}

// Plays the tilts in a game, and if it's won, returns those that counted.
fn winning_tilts(level: Level, tilts: [Direction]) -> List<Direction>? {
  claim (result is not none) == is_a_win(level, tilts)
  claim if result is some(counted) { wins(level, counted) }

  var game = Game.new(level)
  for at, direction in tilts {
    invariant game.level == Level { ..level, seeds: seeds_after(level, game.moves) }
    invariant game.moves.is_empty() or not level.is_solved()
    invariant game.level.is_solved() == any count in 0..=at { wins(level, tilts[..count]) }
    invariant game.level.is_solved() or game.level.seeds == seeds_after(level, tilts[..at])

    spec was_solved = game.level.is_solved()
    _ = game.tilt(direction)
    prove was_solved or game.level.is_solved() == wins(level, tilts[..at + 1])
  }

  if game.is_won() { game.moves } else { none }
}

// The level starts unsolved, and is solved at some point in the tilts.
pub spec fn is_a_win(level: Level, tilts: [Direction]) -> Bool {
  not level.is_solved() and any count in 0..=tilts.size { wins(level, tilts[..count]) }
}
