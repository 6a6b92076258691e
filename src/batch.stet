// One core's share of a round of the search: a run of listings, and the swings that they lead to.
import hint
import cpu/simd512
import ./grid { Layer }
import ./key_set { Key, blank_key }
import ./lineage { Brood }
import ./sift { each_where }
import ./swing { Axes, Outcome, far_end, is_corner, near_end, shard_count, shard_of, win_flag }

// A batch has the children of at most this many broods.
pub const max_broods = 1024

// A number for each shard.
pub type Counts = [Size; shard_count]

// A corner that found its other swing already known, and so has been listed twice.
pub data Collision { listing: Size, position: Layer }

// The lists never shrink, so that their memory is used again without being cleared.
pub type Batch {
  // The swings that the broods added, a shard at a time, and where each shard's start.
  far_ends: List<Key> = [],
  near_ends: List<Key> = [],
  starts: Counts = [0; shard_count],
  // For each listing: its position, the swing that it leads to, and what it added. Until `settle`,
  // that's what it would add if its swing were new.
  size: Size = 0,
  ends: List<Key> = [],
  swings: List<Key> = [],
  outcomes: List<Outcome> = [],
  broods: List<Brood> = [],
  // Each shard has room for `size` swings, and for the index of the listing that led to each.
  sent: List<Key> = [],
  sources: List<u16> = [],
  sent_counts: Counts = [0; shard_count],
  // These two count listings from the batch's first.
  first_win: Size? = none,
  collisions: List<Collision> = [],
}

pub fn Batch.new() -> Batch { Batch {} }

pub fn Batch.ends(self) -> [Key] { @ends[..@size] }

pub fn Batch.broods(self) -> [Brood] { @broods[..@size] }

// Counts the swings that these broods added to each shard.
pub simd fn count_swings(broods: [Brood]) -> Counts {
  require broods.size <= max_broods

  var counts: Counts = [0; shard_count]
  for shard in 0..shard_count {
    var count: u16 = 0
    for brood in broods {
      count += u16((brood != 0) & (brood >> swing.shard_shift == u8(shard)))
    }

    counts[shard] = count
  }

  counts
}

// A counter for each shard, side by side in one register. In memory, each step of a loop would have
// to wait for the last one's store.
type Cursors { packed: u64 }

inline fn Cursors.new(starts: Counts) -> Cursors {
  Cursors { packed: u64(starts[0] | (starts[1] << 16) | (starts[2] << 32) | (starts[3] << 48)) }
}

inline fn Cursors.get(self, shard: Int) -> Size { u16.wrap(@packed >> (16 * shard)) }

// Returns the counter for this brood's shard, and moves it on.
inline fn Cursors.next(edit self, brood: Brood) -> Size {
  shift = Int(brood & 0b11_0000)
  at = u16.wrap(@packed >> shift)
  @packed +%= u64(1) << shift
  at
}

pub fn Batch.start_at(edit self, start: Layer) {
  @ends = swing.first_ends(start).list()
  @size = @ends.size
}

pub fn Batch.clear(edit self) { @far_ends.clear() }

// Takes the swings that the batch's broods added to a shard.
pub fn Batch.load(edit self, shard: Int, swings: [Key]) {
  @starts[shard] = @far_ends.size
  @far_ends.extend(swings)
}

// Lists the children of these broods, once their swings are loaded.
pub simd fn Batch.list(edit self, axes: Axes, broods: [Brood]) {
  simd512.enable()
  count = @far_ends.size
  @near_ends.grow_to(count, blank_key)
  axes.find_near_ends(@far_ends, edit @near_ends[..count])

  @ends.grow_to(2 * count, blank_key)
  @size = merge(broods, @starts, @near_ends[..count], @far_ends, edit @ends)
}

// Puts the ends that are listed in order, and returns how many there are. It stores every end, and
// overwrites those that aren't listed.
simd fn merge(broods: [Brood], starts: Counts, near: [Key], far: [Key], edit ends: [Key]) -> Size {
  require near.size == far.size

  simd512.enable()
  hint.no_inline()

  var cursors = Cursors.new(starts), count: Size = 0
  each_where(
    broods,
    brood => brood != 0,
    i => {
      brood = broods[i]
      at = cursors.next(brood)
      ends[count] = near[at]
      count += Int(brood & near_end)
      ends[count] = far[at]
      count += Int(brood & far_end) / 2
    },
  )

  count
}

// Tilts each end across its axis, and sorts the swings that they lead to by shard. With
// `only_corners`, it just sends those of the ends that could collide.
pub simd fn Batch.cross(edit self, axes: Axes, only_corners: Bool) {
  simd512.enable()
  size = @size
  @swings.grow_to(size, blank_key)
  @outcomes.grow_to(size, 0)
  @broods.grow_to(size, 0)
  axes.cross(@ends[..size], edit @swings[..size], edit @outcomes[..size])

  edit broods = @broods[..size]
  var flags: u8 = 0
  for i, outcome in @outcomes[..size] {
    broods[i] = u8.wrap(outcome)
    flags |= u8.wrap(outcome)
  }

  @first_win = if flags & win_flag == 0 {
    none
  } else {
    broods.find_where(it => it & win_flag != 0)
  }

  @collisions.clear()

  @sent.grow_to(shard_count * size, blank_key)
  @sources.grow_to(shard_count * size, 0)
  @sent_counts =
    send(broods, @swings[..size], only_corners, edit @sent, edit @sources[..@sent.size])
}

// Returns how many swings were sent to each shard.
simd fn send(
  broods: [Brood],
  swings: [Key],
  only_corners: Bool,
  edit sent: [Key],
  edit sources: [u16],
) -> Counts {
  require sent.size == sources.size, swings.size == broods.size, broods.size <= 2 * max_broods

  simd512.enable()
  hint.no_inline()

  starts: Counts = [0, broods.size, 2 * broods.size, 3 * broods.size]
  var cursors = Cursors.new(starts)
  if only_corners {
    each_where(broods, is_corner, i => {
      at = cursors.next(broods[i])
      (sent[at], sources[at]) = (swings[i], u16(i))
    })
  } else {
    for i, brood in broods {
      at = cursors.next(brood)
      sent[at] = swings[i]
      sources[at] = u16(i)
    }
  }

  var counts = starts
  for shard, edit count in counts { count = cursors.get(shard) - count }
  counts
}

pub fn Batch.outbox(self, shard: Int) -> [Key] { @sent[shard * @size..][..@sent_counts[shard]] }

// Takes note of which swings in a shard's outbox were new.
pub simd fn Batch.settle(edit self, shard: Int, is_new: [Bool]) {
  simd512.enable()
  sources = @sources[shard * @size..][..@sent_counts[shard]]
  edit broods = @broods[..]
  each_where(
    is_new[..sources.size],
    answer => not answer,
    i => {
      listing = Int(sources[i])
      if is_corner(broods[listing]) {
        @collisions.push(Collision { listing, position: swing.position_of(@ends[listing]) })
      }

      broods[listing] = 0
    },
  )
}

// Passes on what the batch found, given the listing that it starts at.
pub fn Batch.report(
  edit self,
  first: Size,
  edit first_win: Size?,
  edit collisions: List<Collision>,
) {
  first_win = first_win else @first_win.map(index => first + index)
  @collisions.sort_by(collision => collision.listing)
  for collision in @collisions {
    collisions.push(Collision { ..collision, listing: first + collision.listing })
  }
}
