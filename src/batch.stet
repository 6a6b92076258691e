// One core's share of a round of the search: a run of listings, and the swings that they lead to.
part lemmas/batch

import cpu/simd512
import ./grid { Layer }
import ./key_set { Key, blank_key }
import ./level { Level }
import ./lineage { Brood }
import ./listings {
  Run, adds_to, are_broods, are_ends, are_swings, brood_of, is_first_win, outcome_at, senders,
  swing_of, swings_in,
}
import ./sift { Sift }
import ./swing {
  Axes, Outcome, far_end, is_corner, near_end, shard_bits, shard_count, shard_in, shard_shift,
  win_flag,
}

// A batch has the children of at most this many broods.
pub const max_broods = 4096
const max_listings = 2 * max_broods

// A number for each shard.
pub type Counts = [Size; shard_count]

// Where each shard's swings start in a list, and then where they all end.
type Starts = [Size; shard_count + 1]

// A corner that found its other swing already known, and so has been listed twice.
pub data Collision { listing: Size, position: Layer }

// The lists never shrink, so that their memory is used again without being cleared.
pub type Batch {
  // Swings that came from the shards or are going to them, a shard at a time. Shard i's are from
  // starts[i] up to starts[i + 1].
  mail: List<Key> = [],
  starts: Starts = [0; shard_count + 1],
  // The listing that led to each swing that's going out.
  sources: List<u16> = [],
  // For each listing: its position, and what it added. Until `settle`, that's what it would add if
  // its swing were new.
  pub readonly size: Size = 0,
  ends: List<Key> = [],
  broods: List<Brood> = [],
  // What the tilts last worked out.
  tilted: List<Key> = [],
  outcomes: List<Outcome> = [],
  // These two count listings from the batch's first.
  pub readonly first_win: Size? = none,
  collisions: List<Collision> = [],
}

pub fn Batch.new() -> Batch { Batch {} }

pub fn Batch.broods(self) -> [Brood] { @broods[..@size] }

// Counts the wanted broods that are for each shard.
inline fn count_by_shard(broods: [Brood], is_wanted: fn(Brood) -> Bool) -> Counts {
  require broods.size <= max_listings
  claim every shard in 0..shard_count {
    result[shard] == broods.count(brood => is_wanted(brood) and shard_in(brood) == shard)
  }

  var counts: Counts = [0; shard_count]
  for shard in 0..shard_count {
    var count: u16 = 0
    for brood in broods {
      count += u16(is_wanted(brood) & (brood >> shard_shift == u8(shard)))
    }

    counts[shard] = count
  }

  counts
}

// Counts the swings that these broods added to each shard.
pub simd fn count_swings(broods: [Brood]) -> Counts {
  claim every shard in 0..shard_count { result[shard] == broods.count(it => adds_to(it, shard)) }

  count_by_shard(broods, brood => brood != 0)
}

// A 16-bit counter for each shard, side by side in one register. In memory, each step of a loop
// would have to wait for the last one's store.
type Cursors { packed: u64 }

inline fn Cursors.new(starts: [Size]) -> Cursors {
  claim every shard in 0..shard_count { result.at(shard) == starts.get(shard) }

  var packed: u64 = 0
  for shard in 0..shard_count { packed |= u64(u16(starts[shard])) << (16 * shard) }
  Cursors { packed }
}

// Returns the counter for this brood's shard, and moves it on.
inline fn Cursors.next(edit self, brood: Brood) -> Size {
  spec own = shard_in(brood)
  claim if own < shard_count and (old self).at(own) < max_listings {
    result == (old self).at(own)
      and every shard in 0..shard_count { @at(shard) == (old self).at(shard) + Int(shard == own) }
  } by bits

  shift = Int(brood & shard_bits)  // That's 16 times the shard.
  at = u16.wrap(@packed >> shift)
  @packed += u64(1) << shift
  at
}

pub fn Batch.start_at(edit self, level: Level) {
  claim @has_ends(Run { level, first: 0, end: 2 })

  @ends = swing.first_ends(level.seeds).list()
  @size = @ends.size
}

// Takes the swings that the batch's broods added to a shard. Call it for each shard in turn.
pub fn Batch.load(edit self, shard: Size, swings: [Key], parents: ProofOnly<Run>) {
  proved require shard < shard_count and @has_swings(parents, shard)
  proved require swings == parents.added_to(shard)
  claim @has_swings(parents, shard + 1)

  (start, end) = (@starts[shard], @starts[shard] + swings.size)
  @starts[shard + 1] = end
  @mail.grow_to(end, blank_key)
  @mail[start..end].copy_from(swings)
}

// Lists the children of these broods, once their swings are loaded.
pub fn Batch.list(edit self, axes: Axes, broods: [Brood], parents: ProofOnly<Run>) {
  proved require axes.tray == parents.level.tray
  proved require parents.has_broods(broods) and @has_swings(parents, shard_count)
  claim @has_ends(parents.children())

  count = @starts[shard_count]
  @tilted.grow_to(count, blank_key)
  @ends.grow_to(2 * count, blank_key)
  axes.find_near_ends(@mail[..count], edit @tilted[..count])
  @size = merge(broods, @starts, @tilted[..count], @mail[..count], edit @ends, parents)
}

// Puts the ends that are listed in order, and returns how many there are. It stores every end, and
// overwrites those that aren't listed.
simd fn merge(
  broods: [Brood],
  starts: Starts,
  near: [Key],
  far: [Key],
  edit ends: [Key],
  parents: ProofOnly<Run>,
) -> Size {
  require near.size == far.size, far.size <= max_listings
  proved require parents.has_broods(broods) and are_mailed(parents, starts, far)
  proved require every i in 0..far.size { near[i] == swing.near_end_of(parents.level.tray, far[i]) }
  claim result <= ends.size and parents.children().has_ends(ends[..result])

  simd512.enable()

  var cursors = Cursors.new(starts), count: Size = 0
  spec var done = 0
  var sift = Sift.new()
  while sift.next(broods, brood => brood != 0) is some(i) {
    invariant sift.is_over(broods, brood => brood != 0) and done == sift.done
    invariant count <= ends.size and parents.up_to(done).children().has_ends(ends[..count])
    invariant cursors.are_past(starts, parents.up_to(done))

    proof {
      listings.zeros_are_skipped(parents, broods, done, i)
      next_swing_is_mailed(parents, starts, far, i)
      listings.one_expansion(parents.level, parents.first + i)
    }

    spec done = i + 1
    at = cursors.next(broods[i])
    ends[count] = near[at]
    count += Int(broods[i] & near_end)
    ends[count] = far[at]
    count += Int(broods[i] & far_end) >> 1
  }

  proof listings.zeros_are_skipped(parents, broods, done, broods.size)
  count
}

// Tilts each end across its axis, and sorts the swings that they lead to by shard. With
// `only_corners`, it just sends those of the ends that could collide.
pub simd fn Batch.cross(edit self, axes: Axes, only_corners: Bool, run: ProofOnly<Run>) {
  proved require axes.tray == run.level.tray and axes.cups == run.level.cups and @has_ends(run)
  claim @has_wins(run) and (only_corners or @is_sent(run) and @is_settled(run, 0))

  simd512.enable()
  size = @size
  @tilted.grow_to(size, blank_key)
  @outcomes.grow_to(size, 0)
  @broods.grow_to(size, 0)
  axes.cross(@ends[..size], edit @tilted[..size], edit @outcomes[..size])

  edit broods = @broods[..size]
  var flags: u8 = 0
  for i, outcome in @outcomes[..size] {
    broods[i] = u8.wrap(outcome)
    flags |= u8.wrap(outcome)
  }

  @first_win = if flags & win_flag == 0 {
    none
  } else {
    broods.find_where(it => it & win_flag != 0)
  }

  proof wins_are_found(run, broods, @first_win)
  @collisions.clear()

  counts = if only_corners { count_by_shard(broods, is_corner) } else { count_swings(broods) }
  for shard, count in counts { @starts[shard + 1] = @starts[shard] + count }
  count = @starts[shard_count]
  @mail.grow_to(count, blank_key)
  @sources.grow_to(count, 0)
  prove every shard in 0..shard_count {
    only_corners or counts[shard] == run.senders_to(shard).size
  } by {
    outcomes_add_up(run.level, shard, run.first, broods)
  }

  swings = @tilted[..size]
  send(broods, swings, only_corners, @starts, edit @mail[..count], edit @sources[..count], run)
}

simd fn send(
  broods: [Brood],
  swings: [Key],
  only_corners: Bool,
  starts: Starts,
  edit mail: [Key],
  edit sources: [u16],
  run: ProofOnly<Run>,
) {
  require mail.size == sources.size, swings.size == broods.size, broods.size <= max_listings
  require mail.size <= max_listings
  proved require run.has_outcomes(broods) and run.has_swings(swings)
  proved require only_corners or has_room(run, starts, mail.size)
  claim only_corners or every shard in 0..shard_count {
    is_posted(run, starts, mail, sources, shard, run.senders_to(shard).size)
  }

  simd512.enable()

  var cursors = Cursors.new(starts)
  if only_corners {
    var sift = Sift.new()
    while sift.next(broods, is_corner) is some(i) {
      at = cursors.next(broods[i])
      mail[at] = swings[i]
      sources[at] = u16(i)
    }
  } else {
    proof nobody_has_sent(run)
    for i, brood in broods {
      invariant every shard in 0..shard_count {
        sent = run.up_to(i).senders_to(shard).size
        cursors.at(shard) == starts[shard] + sent
          and is_posted(run, starts, mail, sources, shard, sent)
      }

      proof one_more_sends(run, i)
      at = cursors.next(brood)
      mail[at] = swings[i]
      sources[at] = u16(i)
    }
  }
}

pub fn Batch.outbox(self, shard: Size) -> [Key] { @mail[@starts[shard]..@starts[shard + 1]] }

// Takes note of which swings in a shard's outbox were new.
pub simd fn Batch.settle(edit self, shard: Size, is_new: [Bool], run: ProofOnly<Run>) {
  claim @size == old @size and @first_win == old @first_win
  claim if shard < shard_count and (old self).is_sent(run) and (old self).is_settled(run, shard) {
    not run.has_answers(shard, is_new) or (@is_sent(run) and @is_settled(run, shard + 1))
  } by {
    a_shard_is_settled(old self, self, run, shard, is_new)
  }

  simd512.enable()
  sources = @sources[@starts[shard]..@starts[shard + 1]]
  edit broods = @broods[..]
  answers = is_new[..sources.size]
  spec before = broods[..]
  spec var done = 0
  var sift = Sift.new()
  while sift.next(answers, answer => not answer) is some(i) {
    invariant sift.is_over(answers, answer => not answer) and done == sift.done
    invariant are_cleared(before, broods, sources, answers, done)

    spec done = i + 1
    listing = Int(sources[i])
    if is_corner(broods[listing]) {
      @collisions.push(Collision { listing, position: swing.position_of(@ends[listing]) })
    }

    broods[listing] = 0
  }
}

// Puts the collisions in order, once every shard's answers are settled.
pub fn Batch.finish(edit self) { @collisions.sort_by(collision => collision.listing) }

// Passes on what the batch found, given the listing that it starts at.
pub fn Batch.report(
  self,
  first: Size,
  edit first_win: Size?,
  edit collisions: List<Collision>,
  run: ProofOnly<Run>,
) {
  proved require first == run.first and @has_wins(run)
  proved require is_first_win(run.level, 0, first, first_win)
  claim is_first_win(run.level, 0, run.end, first_win)

  first_win = first_win else @first_win.map(index => first + index)
  for collision in @collisions {
    collisions.push(Collision { ..collision, listing: first + collision.listing })
  }
}
