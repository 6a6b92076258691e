// Finds out whether a tray has too many positions. It explores as an Explorer does, but it has no
// order or lineage to keep, and stays on one core.
import cpu/simd512
import ./grid { Layer }
import ./key_set { Key, KeySet, blank_key }
import ./swing { Axes, Outcome, far_end, near_end }
import ./tray { Tray }
import ./lineage

// How many swings are expanded together. They're few enough to stay in the nearest cache.
const batch_size = 128

pub type Census {
  axes: Axes,
  swings: KeySet,
  // Which ends of each swing are listed.
  listed_ends: List<swing.Ends>,
  expanded_swings: Size = 0,
  listings: Size = 2,
  expanded_listings: Size = 0,
  collisions: Size = 0,
}

// `expected` is how many positions it's likely to be asked for, and only affects its speed.
pub fn Census.new(tray: Tray, start: Layer, expected: Size) -> Census {
  axes = Axes.new(tray, Layer.empty())
  var census = Census { axes, swings: KeySet.new(expected * 10 / 16), listed_ends: [] }
  var scratch = Scratch {}
  scratch.ends[..2].copy_from(swing.first_ends(start))
  census.expand(2, edit scratch)
  census
}

pub fn Census.is_finished(self) -> Bool { @expanded_listings == @listings }

// Returns a number that the count of positions is sure to reach. It's exact once it's finished.
pub fn Census.least_count(self) -> Size {
  @listings - 1 - (@collisions + @listings - @expanded_listings) / 2
}

type Scratch {
  near_ends: [Key; batch_size] = [blank_key; batch_size],
  ends: [Key; 2 * batch_size] = [blank_key; 2 * batch_size],
  swings: [Key; 2 * batch_size] = [blank_key; 2 * batch_size],
  outcomes: [Outcome; 2 * batch_size] = [0; 2 * batch_size],
  is_new: [Bool; 2 * batch_size] = [false; 2 * batch_size],
}

// Goes on until it's finished, or sure that there are more positions than this.
pub simd fn Census.count_past(edit self, goal: Size) {
  simd512.enable()
  var scratch = Scratch {}
  while not @is_finished() and @least_count() <= goal {
    far_ends = @swings.keys()[@expanded_swings..].first_items(batch_size)
    listed = @listed_ends[@expanded_swings..][..far_ends.size]
    @axes.find_near_ends(far_ends, edit scratch.near_ends[..far_ends.size])

    var count: Size = 0
    for i, far in far_ends {
      invariant count <= 2 * i

      scratch.ends[count] = scratch.near_ends[i]
      count += Int(listed[i] & near_end)
      scratch.ends[count] = far
      count += Int(listed[i] & far_end) >> 1
    }

    @expanded_swings += far_ends.size
    @expand(count, edit scratch)
  }
}

simd fn Census.expand(edit self, count: Size, edit scratch: Scratch) {
  require count <= 2 * batch_size

  simd512.enable()

  @axes.cross(scratch.ends[..count], edit scratch.swings[..count], edit scratch.outcomes[..count])
  @swings.add_all(scratch.swings[..count], edit scratch.is_new[..count])

  var listed = [u8(0); 2 * batch_size], new_count: Size = 0
  for i in 0..count {
    invariant new_count <= i

    listed[new_count] = u8.wrap(scratch.outcomes[i])
    new_count += Int(scratch.is_new[i])
  }

  var collisions: u64 = 0
  for i in 0..count {
    outcome = scratch.outcomes[i]
    collisions += if scratch.is_new[i] { 0 } else { (outcome ^ (outcome >> 1)) & 1 }
  }

  @listed_ends.extend(listed[..new_count])
  @listings += lineage.count_children(listed[..new_count])
  @expanded_listings += count
  @collisions += Int(collisions)
}
