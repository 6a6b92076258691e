// Swings, which are what a search keeps in place of positions.
//
// Tilting left and then right ends just as tilting right does, since no seed passes another. So the
// two positions that a pair of opposite tilts reach always come together, as the near (left or top)
// and far ends of a swing. One key stands for both, and each end only needs tilting across.
part lemmas/swing

import cpu/simd512
import ./grid { Direction, Layer }
import ./key_set { Key }
import ./level { is_sorted }
import ./tilt { Slope, is_full, tilted, transpose_layer }
import ./tray { Tray }

// Which ends of a swing differ from the position that it was reached from, as a set of these bits.
pub type Ends = u8

pub const near_end: Ends = 1
pub const far_end: Ends = 2
pub const both_ends: Ends = near_end | far_end

// Swings are shared out among this many sets, so that each core can fill one.
pub const shard_count = 4

// What tilting across does to a position: the Ends of the swing that it leads to, these flags, and
// that swing's shard. It's as wide as a vector's lane.
pub type Outcome = u64

// This is always set, so that no outcome is 0.
pub const swing_flag: u8 = 1 << 2

// The position is itself a win.
pub const win_flag: u8 = 1 << 3

pub const shard_shift = 4
pub const shard_bits: u8 = (shard_count - 1) << shard_shift

// A corner is a position that can only be tilted one way across, and so is an end of both its
// swings.
pub inline fn is_corner(outcome: u8) -> Bool { (outcome ^ (outcome >> 1)) & 1 == 1 }

// A level, as the swings along one axis see it. For columns it's transposed, so that they're rows.
type View { near: Slope, far: Slope, cups: Layer }

pub type Axes {
  rows: View,
  columns: View,
  pub readonly tray: ProofOnly<Tray>,
  pub readonly cups: ProofOnly<Layer>,
}
  claim @rows == view_of(@tray, @cups, false) and @columns == view_of(@tray, @cups, true)

pub fn Axes.new(tray: Tray, cups: Layer) -> Axes {
  claim result.tray == tray and result.cups == cups

  Axes {
    rows: View { near: Slope.new(tray, :left), far: Slope.new(tray, :right), cups },
    columns: View {
      near: Slope.new(tray, :up).transposed(),
      far: Slope.new(tray, :down).transposed(),
      cups: transpose_layer(cups),
    },
    tray: proof_only(tray),
    cups: proof_only(cups),
  }
}

// This chooses each word by itself, so that every lane of a vector can have its own axis.
inline fn Axes.view(self, is_columns: Bool) -> View {
  claim result == view_of(@tray, @cups, is_columns)

  View {
    near: chosen_slope(:left, is_columns, @columns.near, @rows.near),
    far: chosen_slope(:right, is_columns, @columns.far, @rows.far),
    cups: Layer.new(
      if is_columns { @columns.cups.small } else { @rows.cups.small },
      if is_columns { @columns.cups.large } else { @rows.cups.large },
    ),
  }
}

inline fn chosen_slope(direction: Direction, is_first: Bool, first: Slope, second: Slope) -> Slope {
  Slope {
    direction,
    walls: if is_first { first.walls } else { second.walls },
    slots: if is_first { first.slots } else { second.slots },
  }
}

// An end's key is its position, as its swing's axis sees it. Along the columns, the empty squares
// are also set in both words. A full tray has none, but nothing can move in it. A swing's key is
// its far end's.
inline fn key_of(seen: Layer, is_columns: Bool) -> Key {
  marks = if is_columns { ~(seen.small | seen.large) } else { 0 }
  Key { first: seen.small | marks, second: seen.large | marks }
}

inline fn seen_in(end: Key) -> Layer { Layer.new(end.first & ~end.second, end.second & ~end.first) }

pub inline fn is_along_columns(end: Key) -> Bool { end.first & end.second != 0 }

pub fn position_of(end: Key) -> Layer {
  if is_along_columns(end) { transpose_layer(seen_in(end)) } else { seen_in(end) }
}

// Returns a position as an end that's crossed along the rows, and as one that's crossed along the
// columns. That's how a search starts.
pub fn first_ends(start: Layer) -> [Key; 2] {
  claim result[0] == end_at(start, not is_full(start)) and result[1] == end_at(start, false)

  (along_rows, along_columns) = (key_of(start, false), key_of(transpose_layer(start), true))
  proof {
    tilt.transposing_back(start)
    keys_unpack(transpose_layer(start), true)
  }

  [if is_along_columns(along_columns) { along_columns } else { along_rows }, along_rows]
}

// Works out each swing's near end.
pub simd fn Axes.find_near_ends(self, swings: [Key], edit ends: [Key]) {
  require ends.size == swings.size
  claim every i in 0..swings.size { ends[i] == near_end_of(@tray, swings[i]) }

  simd512.enable()

  axes = copy self
  for i, swing in swings { ends[i] = axes.find_near_end(swing) }
}

inline fn Axes.find_near_end(self, swing: Key) -> Key {
  claim result == near_end_of(@tray, swing)

  is_columns = is_along_columns(swing)
  proof {
    ends_are_seen(swing)
    views_agree(@tray, @cups, position_of(swing), is_columns)
  }

  key_of(@view(is_columns).near.tilt(seen_in(swing)), is_columns)
}

// Tilts each end across its axis, to find the swing that it leads to.
pub simd fn Axes.cross(self, ends: [Key], edit swings: [Key], edit outcomes: [Outcome]) {
  require swings.size == ends.size, outcomes.size == ends.size
  claim every i in 0..ends.size {
    swings[i] == swing_from(@tray, ends[i]) and outcomes[i] == outcome_of(@tray, @cups, ends[i])
  }

  simd512.enable()

  axes = copy self
  for i, end in ends { (swings[i], outcomes[i]) = axes.cross_one(end) }
}

inline fn Axes.cross_one(self, end: Key) -> (Key, Outcome) {
  claim result.0 == swing_from(@tray, end)
  claim result.1 == outcome_of(@tray, @cups, end)

  is_columns = not is_along_columns(end)
  proof {
    ends_are_seen(end)
    views_agree(@tray, @cups, position_of(end), is_columns)
  }

  across = @view(is_columns)
  seen = transpose_layer(seen_in(end))
  swing = key_of(across.far.tilt(seen), is_columns)
  (moves_near, moves_far) = (across.near.moves_rows(seen), across.far.moves_rows(seen))
  (swing, packed(moves_near, moves_far, is_sorted(seen, across.cups), pick_shard(swing)))
}

inline fn packed(moves_near: Bool, moves_far: Bool, is_win: Bool, shard: u64) -> Outcome {
  require shard < shard_count

  (if moves_near { u64(near_end) } else { 0 })
    | (if moves_far { u64(far_end) } else { 0 })
    | (shard << shard_shift)
    | (if is_win { u64(win_flag | swing_flag) } else { u64(swing_flag) })
}

// This has to be unrelated to KeySet's hash, or each shard would use just a part of its table.
inline fn pick_shard(key: Key) -> u64 {
  ((key.first +% key.second.rotate_left(29)) *% 0xa076_1d64_78bd_642f) >> 62
}

// The rest says what the batched tilts work out, in terms of the tilts that a player makes.

pub spec fn near_way(is_columns: Bool) -> Direction {
  if is_columns { :up } else { :left }
}

pub spec fn far_way(is_columns: Bool) -> Direction {
  if is_columns { :down } else { :right }
}

// The key of a position, as an end of a swing along the columns or the rows.
pub spec fn end_at(position: Layer, is_columns: Bool) -> Key {
  opaque
  key_of(seen_along(position, is_columns), is_columns)
}

pub spec fn near_end_of(tray: Tray, swing: Key) -> Key {
  opaque
  is_columns = is_along_columns(swing)
  end_at(tilted(tray, position_of(swing), near_way(is_columns)), is_columns)
}

// The swing that tilting an end across leads to.
pub spec fn swing_from(tray: Tray, end: Key) -> Key {
  opaque
  is_columns = not is_along_columns(end)
  end_at(tilted(tray, position_of(end), far_way(is_columns)), is_columns)
}

pub spec fn outcome_of(tray: Tray, cups: Layer, end: Key) -> u8 {
  opaque
  (position, is_columns) = (position_of(end), not is_along_columns(end))
  moves_near = tilted(tray, position, near_way(is_columns)) != position
  moves_far = tilted(tray, position, far_way(is_columns)) != position
  u8(packed(moves_near, moves_far, is_sorted(position, cups), pick_shard(swing_from(tray, end))))
}

pub spec fn has_near_end(outcome: u8) -> Bool { outcome & near_end != 0 }

pub spec fn has_far_end(outcome: u8) -> Bool { outcome & far_end != 0 }

pub spec fn has_win(outcome: u8) -> Bool { outcome & win_flag != 0 }

pub spec fn shard_in(outcome: u8) -> Int { outcome >> shard_shift }

pub spec fn shard_of(swing: Key) -> Int {
  opaque

  claim 0 <= result < shard_count

  pick_shard(swing)
}
