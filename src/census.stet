// Explores a tray on one core, for the generator, which has a tray for each. It lists the same
// positions in the same order as an Explorer, but with one set of swings and nothing to share out.
import cpu/simd512
import ./grid { Layer }
import ./key_set { Key, KeySet, blank_key }
import ./level { Level }
import ./listings { Run, brood_of, listed_after, swing_of, swings_in }
import ./lineage { Brood, Lineage }
import ./sift { Sift }
import ./swing { Axes, Outcome, far_end, is_corner, near_end }
import ./tray { Tray }

// The children of this many broods are expanded together. They stay in the nearest cache.
const batch_size = 128
const max_children = 2 * batch_size
const lanes = 8

pub type Census {
  pub readonly lineage: Lineage,
  // How many tilts the waiting listings take, until `count_past` is called.
  pub readonly tilts: Size = 1,
  axes: Axes,
  swings: KeySet,
  // The children of the broods before this have been expanded.
  expanded: Mark = Mark {},
  collisions: Size = 0,
  // This has no cups.
  pub readonly level: ProofOnly<Level>,
}

// It has just what a search of one listing at a time would, after as many listings.
pub spec fn Census.is_right(self) -> Bool {
  @has_found()
    and @expanded.is_in(@level)
    and @expanded.broods <= @lineage.broods.size
    and listed_after(@level, @expanded.broods) == @lineage.broods.size
}

spec fn Census.has_found(self) -> Bool {
  @axes.tray == @level.tray
    and @axes.cups == @level.cups
    and @lineage.is_of(@level)
    and @swings.keys() == swings_in(@level, none, @lineage.broods.size)
    and @collisions <= @lineage.broods.size
}

// A place in the lineage: how many broods come before it, and how many swings they added.
type Mark { broods: Size = 0, swings: Size = 0 }

spec fn Mark.is_in(self, level: Level) -> Bool { @swings == swings_in(level, none, @broods).size }

type Children {
  size: Size = 0,
  ends: [Key; max_children] = [blank_key; max_children],
  swings: [Key; max_children] = [blank_key; max_children],
  outcomes: [Outcome; max_children] = [0; max_children],
  is_new: [Bool; max_children] = [false; max_children],
}

spec fn Children.are(self, run: Run) -> Bool {
  @size <= max_children and run.has_ends(@ends[..@size])
}

// `expected` is how many positions it's likely to be asked for, and only affects its speed.
pub fn Census.new(tray: Tray, start: Layer, expected: Size) -> Census {
  claim result.level.tray == tray and result.level.seeds == start and result.is_right()

  // In the generator's most crowded trays, a swing adds about 1.6 positions on average, a little
  // fewer than an Explorer allows for. The set grows if it needs to.
  expected_swings = expected * 10 / 16
  var census = Census {
    lineage: Lineage.new(),
    axes: Axes.new(tray, Layer.empty()),
    swings: KeySet.new(expected_swings),
    level: proof_only(Level { tray, seeds: start, cups: Layer.empty() }),
  }

  var children = Children { size: lineage.start_listings }
  children.ends[..children.size].copy_from(swing.first_ends(start))
  proof listings.at_the_start(census.level)
  census.expand(edit children)
  census
}

pub fn Census.is_finished(self) -> Bool { @lineage.waiting() == 0 }

pub fn Census.least_count(self) -> Size {
  claim if @is_right() and @lineage.listed == @lineage.broods.size {
    @lineage.listed <= 2 * result + 2
  }

  @lineage.least_count(@collisions)
}

// Expands every listing that's waiting, which leaves those that take one tilt more.
pub fn Census.add_a_tilt(edit self) {
  proved require @is_right()
  claim @level == old @level and @is_right()

  var children = Children {}
  end = @lineage.broods.size
  while @expanded.broods < end {
    invariant @is_right() and end <= @lineage.broods.size

    @expanded = @list(@expanded, end, edit children)
    @expand(edit children)
  }

  @tilts += 1
}

// Goes on until it's finished, or sure that there are more positions than this.
pub fn Census.count_past(edit self, goal: Size) {
  proved require @is_right()
  claim @level == old @level and @is_right()

  var children = Children {}
  while not @is_finished() and @least_count() <= goal {
    invariant @is_right()

    @expanded = @list(@expanded, @lineage.broods.size, edit children)
    @expand(edit children)
  }
}

// Visits each listing that's waiting, with its position as the end of a swing.
pub inline fn Census.each_farthest(self, visit: fn(Size, Key)) {
  proved require @is_right()

  var children = Children {}, mark = @expanded, listing = @lineage.broods.size
  while mark.broods < @lineage.broods.size {
    invariant mark.is_in(@level) and listing == listed_after(@level, mark.broods)

    mark = @list(mark, @lineage.broods.size, edit children)
    proof listings.all_are_listings(@level, mark.broods)
    for i, end in children.ends[..children.size] { visit(listing + i, end) }
    listing += children.size
  }
}

// Says whether a waiting position is also an end of a swing that takes fewer tilts.
pub fn Census.is_repeat(self, end: Key) -> Bool {
  var swings = [blank_key], outcomes = [Outcome(0)]
  @axes.cross([end], edit swings, edit outcomes)
  is_corner(u8(outcomes[0])) and @swings.keys()[..@expanded.swings].has(swings[0])
}

// Lists the children of a batch of the broods before `end`, and returns where that batch ends.
simd fn Census.list(self, start: Mark, end: Size, edit children: Children) -> Mark {
  proved require @has_found() and start.is_in(@level)
  claim start.broods <= result.broods <= end and result.is_in(@level)
  claim children.are(Run { level: @level, first: start.broods, end: result.broods }.children())

  simd512.enable()
  broods = @lineage.broods[start.broods..end].first_items(batch_size)
  far_ends = @swings.keys()[start.swings..][..broods.count(brood => brood != 0)]
  edit near_ends = children.swings[..far_ends.size]
  @axes.find_near_ends(far_ends, edit near_ends)

  // This stores every end, and overwrites those that aren't listed.
  var at: Size = 0, count: Size = 0
  var sift = Sift.new()
  spec parents = Run { level: @level, first: start.broods, end: start.broods + broods.size }
  spec var done = 0
  proof listings.swings_add_up(@level, none, start.broods, broods)
  while sift.next(broods, brood => brood != 0) is some(i) {
    invariant sift.is_over(broods, brood => brood != 0) and done == sift.done
    invariant count <= max_children
      and parents.up_to(done).children().has_ends(children.ends[..count])
    invariant start.swings + at == swings_in(@level, none, start.broods + done).size

    proof {
      listings.zeros_are_skipped(parents, broods, done, i)
      listings.swing_is_kept(@level, none, start.broods + i, @lineage.broods.size)
      listings.one_expansion(@level, start.broods + i)
    }

    spec done = i + 1
    children.ends[count] = near_ends[at]
    count += Int(broods[i] & near_end)
    children.ends[count] = far_ends[at]
    count += Int(broods[i] & far_end) >> 1
    at += 1
  }

  proof listings.zeros_are_skipped(parents, broods, done, broods.size)
  children.size = count
  Mark { broods: start.broods + broods.size, swings: start.swings + far_ends.size }
}

simd fn Census.expand(edit self, edit children: Children) {
  spec run = Run {
    level: old @level,
    first: old @lineage.broods.size,
    end: listed_after(old @level, old @expanded.broods),
  }

  proved require @has_found() and children.are(run)
  claim @has_found() and @lineage.broods.size == run.end

  simd512.enable()
  size = children.size

  // A vector that's partly leftovers is quicker than doing the last few one by one.
  padded = size.round_up(lanes)
  @axes.cross(
    children.ends[..padded],
    edit children.swings[..padded],
    edit children.outcomes[..padded],
  )
  proof {
    listings.all_are_listings(@level, @expanded.broods)
    listings.who_sends(@level, none, run.first, run.end)
    listings.a_run_is_added(@level, none, run.first, run.end, children.swings[..size])
  }

  @swings.add_all(children.swings[..size], edit children.is_new[..size])

  var broods = [Brood(0); max_children], collisions: u16 = 0
  for i in 0..size { broods[i] = u8.wrap(children.outcomes[i]) }
  for i in 0..size {
    invariant collisions <= i and every j in 0..i { broods[j] == brood_of(@level, run.first + j) }
    invariant every j in i..size { broods[j] == listings.outcome_at(@level, run.first + j) }

    proof unfold brood_of(@level, run.first + i)
    collisions += u16(is_corner(broods[i]) & (not children.is_new[i]))
    broods[i] = if children.is_new[i] { broods[i] } else { 0 }
  }

  spec before = @lineage
  @lineage.extend(broods[..size])
  proof lineage.it_grows_in_step(@level, before, broods[..size], @lineage)
  @collisions += collisions
}
