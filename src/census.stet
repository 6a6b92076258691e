// Explores a tray on one core, for the generator, which has a tray for each. It lists the same
// positions in the same order as an Explorer, but with one set of swings and nothing to share out.
import cpu/simd512
import ./grid { Layer }
import ./key_set { Key, KeySet, blank_key }
import ./lineage { Brood, Lineage }
import ./sift { Sift }
import ./swing { Axes, Outcome, far_end, is_corner, near_end }
import ./tray { Tray }

// The children of this many broods are expanded together. They stay in the nearest cache.
const batch_size = 128
const max_children = 2 * batch_size
const lanes = 8

pub type Census {
  pub readonly lineage: Lineage,
  // How many tilts the waiting listings take, until `count_past` is called.
  pub readonly tilts: Size = 1,
  axes: Axes,
  swings: KeySet,
  // The children of the broods before this have been expanded.
  expanded: Mark = Mark {},
  collisions: Size = 0,
}

// A place in the lineage: how many broods come before it, and how many swings they added.
type Mark { broods: Size = 0, swings: Size = 0 }

type Children {
  size: Size = 0,
  ends: [Key; max_children] = [blank_key; max_children],
  swings: [Key; max_children] = [blank_key; max_children],
  outcomes: [Outcome; max_children] = [0; max_children],
  is_new: [Bool; max_children] = [false; max_children],
}

// `expected` is how many positions it's likely to be asked for, and only affects its speed.
pub fn Census.new(tray: Tray, start: Layer, expected: Size) -> Census {
  var census = Census {
    lineage: Lineage.new(),
    axes: Axes.new(tray, Layer.empty()),
    swings: KeySet.new(expected * 10 / 16),
  }

  var children = Children { size: lineage.start_listings }
  children.ends[..children.size].copy_from(swing.first_ends(start))
  census.expand(edit children)
  census
}

pub fn Census.is_finished(self) -> Bool { @lineage.waiting() == 0 }

pub fn Census.least_count(self) -> Size { @lineage.least_count(@collisions) }

// Expands every listing that's waiting, which leaves those that take one tilt more.
pub fn Census.add_a_tilt(edit self) {
  var children = Children {}
  end = @lineage.broods.size
  while @expanded.broods < end {
    @expanded = @list(@expanded, end, edit children)
    @expand(edit children)
  }

  @tilts += 1
}

// Goes on until it's finished, or sure that there are more positions than this.
pub fn Census.count_past(edit self, goal: Size) {
  var children = Children {}
  while not @is_finished() and @least_count() <= goal {
    @expanded = @list(@expanded, @lineage.broods.size, edit children)
    @expand(edit children)
  }
}

// Visits each listing that's waiting, with its position as the end of a swing.
pub inline fn Census.each_farthest(self, visit: fn(Size, Key)) {
  var children = Children {}, mark = @expanded, listing = @lineage.broods.size
  while mark.broods < @lineage.broods.size {
    mark = @list(mark, @lineage.broods.size, edit children)
    for i, end in children.ends[..children.size] { visit(listing + i, end) }
    listing += children.size
  }
}

// Says whether a waiting position is also an end of a swing that takes fewer tilts.
pub fn Census.is_repeat(self, end: Key) -> Bool {
  var swings = [blank_key], outcomes = [Outcome(0)]
  @axes.cross([end], edit swings, edit outcomes)
  is_corner(u8(outcomes[0])) and @swings.keys()[..@expanded.swings].has(swings[0])
}

// Lists the children of a batch of the broods before `end`, and returns where that batch ends.
simd fn Census.list(self, start: Mark, end: Size, edit children: Children) -> Mark {
  simd512.enable()
  broods = @lineage.broods[start.broods..end].first_items(batch_size)
  far_ends = @swings.keys()[start.swings..][..broods.count(brood => brood != 0)]
  edit near_ends = children.swings[..far_ends.size]
  @axes.find_near_ends(far_ends, edit near_ends)

  // This stores every end, and overwrites those that aren't listed.
  var at: Size = 0, count: Size = 0
  var sift = Sift.new()
  while sift.next(broods, brood => brood != 0) is some(i) {
    invariant sift.is_over(broods, brood => brood != 0)

    children.ends[count] = near_ends[at]
    count += Int(broods[i] & near_end)
    children.ends[count] = far_ends[at]
    count += Int(broods[i] & far_end) >> 1
    at += 1
  }

  children.size = count
  Mark { broods: start.broods + broods.size, swings: start.swings + far_ends.size }
}

simd fn Census.expand(edit self, edit children: Children) {
  simd512.enable()
  size = children.size

  // A vector that's partly leftovers is quicker than doing the last few one by one.
  padded = size.round_up(lanes)
  @axes.cross(
    children.ends[..padded],
    edit children.swings[..padded],
    edit children.outcomes[..padded],
  )
  @swings.add_all(children.swings[..size], edit children.is_new[..size])

  var broods = [Brood(0); max_children], collisions: u16 = 0
  for i in 0..size { broods[i] = u8.wrap(children.outcomes[i]) }
  for i in 0..size {
    collisions += u16(is_corner(broods[i]) & (not children.is_new[i]))
    broods[i] = if children.is_new[i] { broods[i] } else { 0 }
  }

  @lineage.extend(broods[..size])
  @collisions += collisions
}
