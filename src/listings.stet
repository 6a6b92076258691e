// What a search lists, worked out one listing at a time. Only proofs use this. The real searches
// are proved to list just the same, however they batch and share out the work, and
// lemmas/search.stet shows what follows from that.
part lemmas/listings

import ./key_set { Key, blank_key, with_all }
import ./level { Level }
import ./lineage { Brood }
import ./swing {
  has_far_end, has_near_end, has_win, near_end_of, outcome_of, shard_in, shard_of, swing_from,
}

// The ends that are listed once this many listings have been expanded.
spec fn ends_after(level: Level, expanded: Int) -> [Key] {
  opaque

  if expanded <= 0 { return swing.first_ends(level.seeds) }
  (before, parent) = (ends_after(level, expanded - 1), expanded - 1)
  if parent >= before.size { return before }
  reached = swing_from(level.tray, before[parent])
  is_known = any i in 0..parent { swing_from(level.tray, before[i]) == reached }
  if is_known { return before }
  before + children(level, reached, outcome_of(level.tray, level.cups, before[parent]))
}

spec fn children(level: Level, reached: Key, brood: Brood) -> [Key] {
  near: [Key] = if has_near_end(brood) { [near_end_of(level.tray, reached)] } else { [] }
  if has_far_end(brood) { near + [reached] } else { near }
}

pub spec fn child_count(brood: Brood) -> Int { Int(has_near_end(brood)) + Int(has_far_end(brood)) }

pub spec fn listed_after(level: Level, expanded: Int) -> Int {
  opaque

  claim result >= 0

  ends_after(level, expanded).size
}

// Where the listings start that are this many tilts on from a listing, or from any later one.
pub spec fn descendants_from(level: Level, listing: Int, tilts: Int) -> Int {
  claim result >= min(listing, 0)

  if tilts <= 0 {
    listing
  } else {
    listed_after(level, descendants_from(level, listing, tilts - 1))
  }
}

// How many listings take fewer than this many tilts.
pub spec fn horizon(level: Level, tilts: Int) -> Int { descendants_from(level, 0, tilts) }

// Says whether the search has this listing, or runs out before it.
pub spec fn is_listing(level: Level, listing: Int) -> Bool {
  0 <= listing < listed_after(level, listing)
}

pub spec fn end_of(level: Level, listing: Int) -> Key {
  opaque
  ends_after(level, listing).get(listing) else blank_key
}

pub spec fn swing_of(level: Level, listing: Int) -> Key {
  swing_from(level.tray, end_of(level, listing))
}

pub spec fn outcome_at(level: Level, listing: Int) -> u8 {
  outcome_of(level.tray, level.cups, end_of(level, listing))
}

// Says whether one of the first listings leads to this swing.
pub spec fn is_reached(level: Level, reached: Key, expanded: Int) -> Bool {
  any listing in 0..expanded { swing_of(level, listing) == reached }
}

pub spec fn brood_of(level: Level, listing: Int) -> Brood {
  opaque
  is_new = is_listing(level, listing) and not is_reached(level, swing_of(level, listing), listing)
  if is_new { outcome_at(level, listing) } else { 0 }
}

// Says whether these are the broods of the listings from `first` on.
pub spec fn are_broods(level: Level, first: Int, broods: [Brood]) -> Bool {
  first >= 0 and every i in 0..broods.size { broods[i] == brood_of(level, first + i) }
}

// Says whether these are the ends of the listings from `first` on.
pub spec fn are_ends(level: Level, first: Int, ends: [Key]) -> Bool {
  first >= 0 and every i in 0..ends.size { ends[i] == end_of(level, first + i) }
}

// Says whether this is the first win in a range of listings, or none if there isn't any.
pub spec fn is_first_win(level: Level, first: Int, end: Int, win: Int?) -> Bool {
  (every listing in first..(win else end) { not has_win(outcome_at(level, listing)) })
    and if win is some(at) { first <= at < end and has_win(outcome_at(level, at)) }
}

// A search that doesn't share out its swings has them all in the shard `none`.
pub spec fn is_for(level: Level, listing: Int, shard: Int?) -> Bool {
  shard is none or shard == shard_of(swing_of(level, listing))
}

// The listings in a range whose swings are for a shard.
pub spec fn senders(level: Level, shard: Int?, first: Int, end: Int) -> [Int] {
  opaque

  decreases end - first

  if end <= first { return [] }
  before = senders(level, shard, first, end - 1)
  if is_for(level, end - 1, shard) { before + [end - 1] } else { before }
}

// The swings that a shard has, once this many listings have been expanded.
pub spec fn swings_in(level: Level, shard: Int?, expanded: Int) -> [Key] {
  opaque

  if expanded <= 0 { return [] }
  (before, last) = (swings_in(level, shard, expanded - 1), expanded - 1)
  is_added = brood_of(level, last) != 0 and is_for(level, last, shard)
  if is_added { before + [swing_of(level, last)] } else { before }
}

// The listings of a level's search, from `first` up to `end`.
pub spec data Run { level: Level, first: Int, end: Int }

pub spec fn Run.up_to(self, count: Int) -> Run { Run { ..self, end: @first + count } }

pub spec fn Run.children(self) -> Run {
  Run { ..self, first: listed_after(@level, @first), end: listed_after(@level, @end) }
}

pub spec fn Run.has_size(self, size: Int) -> Bool { @first >= 0 and @end == @first + size }

pub spec fn Run.has_ends(self, ends: [Key]) -> Bool {
  @has_size(ends.size) and are_ends(@level, @first, ends)
}

pub spec fn Run.has_swings(self, swings: [Key]) -> Bool {
  @has_size(swings.size) and every i in 0..swings.size { swings[i] == swing_of(@level, @first + i) }
}

pub spec fn Run.has_outcomes(self, outcomes: [u8]) -> Bool {
  @has_size(outcomes.size)
    and every i in 0..outcomes.size { outcomes[i] == outcome_at(@level, @first + i) }
}

pub spec fn Run.has_broods(self, broods: [Brood]) -> Bool {
  @has_size(broods.size) and are_broods(@level, @first, broods)
}

pub spec fn Run.senders_to(self, shard: Int?) -> [Int] { senders(@level, shard, @first, @end) }

// Says whether these start with which of the swings that the run sends to a shard are new.
pub spec fn Run.has_answers(self, shard: Int?, is_new: [Bool]) -> Bool {
  asking = @senders_to(shard)
  asking.size <= is_new.size
    and every i in 0..asking.size { is_new[i] == (brood_of(@level, asking[i]) != 0) }
}

// The swings that the run adds to a shard.
pub spec fn Run.added_to(self, shard: Int?) -> [Key] {
  after = swings_in(@level, shard, @end)
  after[min(swings_in(@level, shard, @first).size, after.size)..]
}
