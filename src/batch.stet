// One core's share of a round of the search: a run of listings, and the swings that they lead to.
import cpu/simd512
import ./grid { Layer }
import ./key_set { Key, blank_key }
import ./lineage { Brood }
import ./sift { Sift }
import ./swing {
  Axes, Outcome, far_end, is_corner, near_end, shard_bits, shard_count, shard_shift, win_flag,
}

// A batch has the children of at most this many broods.
pub const max_broods = 4096
const max_listings = 2 * max_broods

// A number for each shard.
pub type Counts = [Size; shard_count]

// A corner that found its other swing already known, and so has been listed twice.
pub data Collision { listing: Size, position: Layer }

// The lists never shrink, so that their memory is used again without being cleared.
pub type Batch {
  // Swings that came from the shards or are going to them, a shard at a time. Shard i's are from
  // starts[i] up to starts[i + 1].
  mail: List<Key> = [],
  starts: [Size; shard_count + 1] = [0; shard_count + 1],
  // The listing that led to each swing that's going out.
  sources: List<u16> = [],
  // For each listing: its position, and what it added. Until `settle`, that's what it would add if
  // its swing were new.
  size: Size = 0,
  ends: List<Key> = [],
  broods: List<Brood> = [],
  // What the tilts last worked out.
  tilted: List<Key> = [],
  outcomes: List<Outcome> = [],
  // These two count listings from the batch's first.
  first_win: Size? = none,
  collisions: List<Collision> = [],
}

pub fn Batch.new() -> Batch { Batch {} }

pub fn Batch.broods(self) -> [Brood] { @broods[..@size] }

// Counts the wanted broods that are for each shard.
inline fn count_by_shard(broods: [Brood], is_wanted: fn(Brood) -> Bool) -> Counts {
  require broods.size <= max_listings

  var counts: Counts = [0; shard_count]
  for shard in 0..shard_count {
    var count: u16 = 0
    for brood in broods {
      count += u16(is_wanted(brood) & (brood >> shard_shift == u8(shard)))
    }

    counts[shard] = count
  }

  counts
}

// Counts the swings that these broods added to each shard.
pub simd fn count_swings(broods: [Brood]) -> Counts { count_by_shard(broods, brood => brood != 0) }

// A 16-bit counter for each shard, side by side in one register. In memory, each step of a loop
// would have to wait for the last one's store.
type Cursors { packed: u64 }

inline fn Cursors.new(starts: [Size]) -> Cursors {
  var packed: u64 = 0
  for shard in 0..shard_count { packed |= u64(u16(starts[shard])) << (16 * shard) }
  Cursors { packed }
}

// Returns the counter for this brood's shard, and moves it on.
inline fn Cursors.next(edit self, brood: Brood) -> Size {
  shift = Int(brood & shard_bits)  // That's 16 times the shard.
  at = u16.wrap(@packed >> shift)
  @packed += u64(1) << shift
  at
}

pub fn Batch.start_at(edit self, start: Layer) {
  @ends = swing.first_ends(start).list()
  @size = @ends.size
}

// Takes the swings that the batch's broods added to a shard. Call it for each shard in turn.
pub fn Batch.load(edit self, shard: Size, swings: [Key]) {
  (start, end) = (@starts[shard], @starts[shard] + swings.size)
  @starts[shard + 1] = end
  @mail.grow_to(end, blank_key)
  @mail[start..end].copy_from(swings)
}

// Lists the children of these broods, once their swings are loaded.
pub fn Batch.list(edit self, axes: Axes, broods: [Brood]) {
  count = @starts[shard_count]
  @tilted.grow_to(count, blank_key)
  @ends.grow_to(2 * count, blank_key)
  axes.find_near_ends(@mail[..count], edit @tilted[..count])
  @size = merge(broods, Cursors.new(@starts), @tilted[..count], @mail[..count], edit @ends)
}

// Puts the ends that are listed in order, and returns how many there are. It stores every end, and
// overwrites those that aren't listed.
simd fn merge(broods: [Brood], starts: Cursors, near: [Key], far: [Key], edit ends: [Key]) -> Size {
  require near.size == far.size

  simd512.enable()

  var cursors = starts, count: Size = 0
  var sift = Sift.new()
  while sift.next(broods, brood => brood != 0) is some(i) {
    invariant sift.is_over(broods, brood => brood != 0)

    at = cursors.next(broods[i])
    ends[count] = near[at]
    count += Int(broods[i] & near_end)
    ends[count] = far[at]
    count += Int(broods[i] & far_end) >> 1
  }

  count
}

// Tilts each end across its axis, and sorts the swings that they lead to by shard. With
// `only_corners`, it just sends those of the ends that could collide.
pub simd fn Batch.cross(edit self, axes: Axes, only_corners: Bool) {
  simd512.enable()
  size = @size
  @tilted.grow_to(size, blank_key)
  @outcomes.grow_to(size, 0)
  @broods.grow_to(size, 0)
  axes.cross(@ends[..size], edit @tilted[..size], edit @outcomes[..size])

  edit broods = @broods[..size]
  var flags: u8 = 0
  for i, outcome in @outcomes[..size] {
    broods[i] = u8.wrap(outcome)
    flags |= u8.wrap(outcome)
  }

  @first_win = if flags & win_flag == 0 {
    none
  } else {
    broods.find_where(it => it & win_flag != 0)
  }

  @collisions.clear()

  counts = if only_corners { count_by_shard(broods, is_corner) } else { count_swings(broods) }
  for shard, count in counts { @starts[shard + 1] = @starts[shard] + count }
  count = @starts[shard_count]
  @mail.grow_to(count, blank_key)
  @sources.grow_to(count, 0)
  starts = Cursors.new(@starts)
  send(broods, @tilted[..size], only_corners, starts, edit @mail[..count], edit @sources[..count])
}

simd fn send(
  broods: [Brood],
  swings: [Key],
  only_corners: Bool,
  starts: Cursors,
  edit mail: [Key],
  edit sources: [u16],
) {
  require mail.size == sources.size, swings.size == broods.size, broods.size <= max_listings

  simd512.enable()

  var cursors = starts
  if only_corners {
    var sift = Sift.new()
    while sift.next(broods, is_corner) is some(i) {
      invariant sift.is_over(broods, is_corner)

      at = cursors.next(broods[i])
      mail[at] = swings[i]
      sources[at] = u16(i)
    }
  } else {
    for i, brood in broods {
      at = cursors.next(brood)
      mail[at] = swings[i]
      sources[at] = u16(i)
    }
  }
}

pub fn Batch.outbox(self, shard: Size) -> [Key] { @mail[@starts[shard]..@starts[shard + 1]] }

// Takes note of which swings in a shard's outbox were new.
pub simd fn Batch.settle(edit self, shard: Size, is_new: [Bool]) {
  simd512.enable()
  sources = @sources[@starts[shard]..@starts[shard + 1]]
  edit broods = @broods[..]
  answers = is_new[..sources.size]
  var sift = Sift.new()
  while sift.next(answers, answer => not answer) is some(i) {
    invariant sift.is_over(answers, answer => not answer)

    listing = Int(sources[i])
    if is_corner(broods[listing]) {
      @collisions.push(Collision { listing, position: swing.position_of(@ends[listing]) })
    }

    broods[listing] = 0
  }
}

// Puts the collisions in order, once every shard's answers are settled.
pub fn Batch.finish(edit self) { @collisions.sort_by(collision => collision.listing) }

// Passes on what the batch found, given the listing that it starts at.
pub fn Batch.report(self, first: Size, edit first_win: Size?, edit collisions: List<Collision>) {
  first_win = first_win else @first_win.map(index => first + index)
  for collision in @collisions {
    collisions.push(Collision { ..collision, listing: first + collision.listing })
  }
}
