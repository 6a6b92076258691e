// One core's share of a round of the search: a run of listings, and the swings that they lead to.
import ./grid { Layer }
import ./key_set { Key, blank_key }
import ./lineage { Brood }
import ./swing { Axes, Outcome, both_ends, far_end, near_end, shard_count, shard_of, win_flag }

// A batch has the children of at most this many broods.
pub const max_broods = 1024

// A number for each shard.
pub type Counts = [Size; shard_count]

// A position that could only be tilted one way across, and found that swing already known. It's an
// end of that swing too, so it has been listed twice.
pub data Collision { listing: Size, position: Layer }

// The lists are only kept so that their memory is used again.
pub type Batch {
  // The listings' positions.
  pub readonly ends: List<Key> = [],
  // What each of them added. Until `settle`, it's what each would add if its swing were new.
  pub readonly broods: List<Brood> = [],
  // These two count listings from the batch's first.
  first_win: Size? = none,
  collisions: List<Collision> = [],
  parents: List<Brood> = [],
  swings: List<Key> = [],
  near_ends: List<Key> = [],
  outcomes: List<Outcome> = [],
  sent: List<Key> = [],
  sources: List<u16> = [],
  starts: Counts = [0; shard_count],
  sent_counts: Counts = [0; shard_count],
}

pub fn Batch.new() -> Batch { Batch {} }

// Counts the swings that these broods added to each shard.
pub simd fn count_swings(broods: [Brood]) -> Counts {
  require broods.size <= max_broods

  var counts: Counts = [0; shard_count]
  for shard in 0..shard_count {
    var count: u16 = 0
    for brood in broods {
      count += u16((brood != 0) & (brood >> swing.shard_shift == u8(shard)))
    }

    counts[shard] = count
  }

  counts
}

// A counter for each shard, side by side in one register. In memory, each step of a loop would have
// to wait for the last one's store.
type Cursors { packed: u64 }

inline fn Cursors.new(starts: Counts) -> Cursors {
  var packed: u64 = 0
  for shard, start in starts { packed |= u64(u16(start)) << (16 * shard) }
  Cursors { packed }
}

inline fn Cursors.get(self, shard: Int) -> Size { u16.wrap(@packed >> (16 * shard)) }

inline fn Cursors.add(edit self, shard: Int, amount: Bool) {
  @packed +%= u64(amount) << (16 * shard)
}

pub fn Batch.start_at(edit self, start: Layer) {
  @ends.clear()
  @ends.extend(swing.first_ends(start))
}

pub fn Batch.clear(edit self) { @swings.clear() }

// Takes the swings that the batch's broods added to a shard.
pub fn Batch.load(edit self, shard: Int, swings: [Key]) {
  @starts[shard] = @swings.size
  @swings.extend(swings)
}

// Lists the children of these broods, once their swings are loaded.
pub simd fn Batch.list(edit self, axes: Axes, broods: [Brood]) {
  resize(edit @near_ends, @swings.size, blank_key)
  axes.find_near_ends(@swings, edit @near_ends)

  @parents.clear()
  for brood in broods {
    if brood != 0 { @parents.push(brood) }
  }

  // Each end is stored whether or not it's listed, and then overwritten if it isn't.
  resize(edit @ends, 2 * @parents.size, blank_key)
  (far_ends, near_ends) = (@swings[..], @near_ends[..@swings.size])
  edit ends = @ends[..]
  var cursors = Cursors.new(@starts), count: Size = 0
  for brood in @parents {
    shard = shard_of(brood)
    at = cursors.get(shard)
    cursors.add(shard, true)
    ends[count] = near_ends[at]
    count += Int(brood & near_end)
    ends[count] = far_ends[at]
    count += Int(brood & far_end != 0)
  }

  @ends.truncate(count)
}

// Tilts each end across its axis, and sorts the swings that they lead to by shard. With
// `only_corners`, it just sends those of the ends that could collide.
pub simd fn Batch.cross(edit self, axes: Axes, only_corners: Bool) {
  count = @ends.size
  resize(edit @swings, count, blank_key)
  resize(edit @outcomes, count, 0)
  axes.cross(@ends, edit @swings, edit @outcomes)
  @first_win = @outcomes.find_where(outcome => outcome & win_flag != 0)

  resize(edit @broods, count, 0)
  for i, outcome in @outcomes {
    @broods[i] = if outcome & both_ends == 0 { 0 } else { u8.wrap(outcome & ~win_flag) }
  }

  @sent.grow_to(shard_count * count, blank_key)
  @sources.grow_to(shard_count * count, 0)
  edit sent = @sent[..]
  edit sources = @sources[..sent.size]
  starts: Counts = [0, count, 2 * count, 3 * count]
  var cursors = Cursors.new(starts)
  unwanted = if only_corners { both_ends } else { 0 }
  for i, brood in @broods {
    shard = shard_of(brood)
    at = cursors.get(shard)
    sent[at] = @swings[i]
    sources[at] = u16(i)
    cursors.add(shard, (brood != 0) & (brood & both_ends != unwanted))
  }

  for shard in 0..shard_count { @sent_counts[shard] = cursors.get(shard) - starts[shard] }
  @collisions.clear()
}

pub fn Batch.outbox(self, shard: Int) -> [Key] {
  @sent[shard * @ends.size..][..@sent_counts[shard]]
}

// Takes note that the swings at these indexes of a shard's outbox were already known.
pub fn Batch.settle(edit self, shard: Int, known: [u32]) {
  sources = @sources[shard * @ends.size..]
  for index in known {
    listing = Int(sources[index])
    if @broods[listing] & both_ends != both_ends {
      @collisions.push(Collision { listing, position: swing.position_of(@ends[listing]) })
    }

    @broods[listing] = 0
  }
}

// Passes on what the batch found, given the listing that it starts at.
pub fn Batch.report(
  edit self,
  first: Size,
  edit first_win: Size?,
  edit collisions: List<Collision>,
) {
  first_win = first_win else @first_win.map(index => first + index)
  @collisions.sort_by(collision => collision.listing)
  for collision in @collisions {
    collisions.push(Collision { ..collision, listing: first + collision.listing })
  }
}

fn resize<T: Copy>(edit list: List<T>, size: Size, filler: T) {
  from filler

  list.grow_to(size, filler)
  list.truncate(size)
}
