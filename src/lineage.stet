// The family tree of a breadth-first search, in a byte for each position that has been expanded.
//
// The search lists positions in the order it finds them, and a listing is a place in that order.
// The start is listings 0 and 1, which are crossed along the rows and along the columns. Any other
// listing is an end of a swing, and is crossed along the other axis from its parent.
import ./grid { Direction }
import ./level { Level }
import ./listings { are_broods, child_count, descendants_from, horizon, listed_after }
import ./swing { both_ends, far_end }

// What expanding a listing added. That's its Outcome, or 0 if the swing was already known.
pub type Brood = u8

pub const start_listings = 2

// The search is said to stop as one would that expands this many positions at a time.
const positions_per_step = 32

pub type Lineage { pub readonly broods: List<Brood>, pub readonly listed: Size }
  claim @listed == start_listings + @broods.sum(brood => child_count(brood))

pub fn Lineage.new() -> Lineage { Lineage { broods: [], listed: start_listings } }

// Says whether this is the family tree of a level's search, as far as it has got.
pub spec fn Lineage.is_of(self, level: Level) -> Bool {
  are_broods(level, 0, @broods) and @listed == listed_after(level, @broods.size)
}

pub proof fn it_grows_in_step(level: Level, before: Lineage, broods: [Brood], after: Lineage) {
  require before.is_of(level), are_broods(level, before.broods.size, broods)
  require after.broods == before.broods + broods
  claim after.is_of(level)

  listings.children_add_up(level, 0, after.broods)
}

// Records what the next listings added.
pub fn Lineage.extend(edit self, broods: [Brood]) {
  claim @broods == old @broods + broods

  @broods.extend(broods)
  @listed += count_children(broods)
}

// Returns how many listings haven't been expanded.
pub fn Lineage.waiting(self) -> Size { @listed - @broods.size }

// Returns a number that the count of positions is sure to reach, and is exact if nothing is
// waiting. A corner that's listed twice causes a collision each time, and any waiting listing
// might.
pub fn Lineage.least_count(self, collisions: Size) -> Size {
  @listed - (start_listings - 1) - (collisions + @waiting()) / 2
}

simd fn count_children(broods: [Brood]) -> Size {
  claim result == broods.sum(brood => child_count(brood))

  var total: Size = 0
  for brood in broods { total += Int((brood & 1) + ((brood >> 1) & 1)) }
  total
}

// Returns the tilts that led from the start to this listing.
pub fn Lineage.moves_to(self, listing: Size) -> List<Direction> {
  require listing < @listed

  // Every listing that takes fewer tilts comes before it.
  claim every level: Level { not @is_of(level) or horizon(level, result.size) <= listing }

  // `first_child` is the first listing that `parent` or a later one added.
  var is_far = List<Bool>(), at = listing, parent = @broods.size, first_child = @listed
  while at >= start_listings {
    invariant first_child == @listed_after(parent)
    invariant every level: Level {
      not @is_of(level) or descendants_from(level, at, is_far.size) <= listing
    }

    while first_child > at {
      invariant first_child == @listed_after(parent)

      // No brood has more than two children, so this can't go too far back.
      skipped = (first_child - at + 1) / 2
      first_child -= count_children(@broods[parent - skipped..parent])
      parent -= skipped
    }

    prove every level: Level {
      not @is_of(level) or descendants_from(level, parent, is_far.size + 1) <= listing
    } by {
      listings.children_add_up(level, 0, @broods[..parent])
      listings.descendants_keep_order(level, parent, at, is_far.size)
    }

    is_far.push(at > first_child or @broods[parent] & both_ends == far_end)
    at = parent
  }

  prove every level: Level { not @is_of(level) or horizon(level, is_far.size) <= listing } by {
    listings.descendants_keep_order(level, 0, at, is_far.size)
  }

  List.filled_by(is_far.size, i => direction((at + i) % 2 == 1, is_far[is_far.size - 1 - i]))
}

spec fn Lineage.listed_after(self, expanded: Int) -> Int? {
  start_listings + (try @broods.slice(0, expanded)).sum(brood => child_count(brood))
}

table direction(is_columns: Bool, is_far: Bool) -> Direction {
  false | false => :left
  false | true  => :right
  true  | false => :up
  true  | true  => :down
}

// How much has been found at the point where a search gives up.
pub data Cutoff { listings: Size, positions: Size }

// Finds the first step that takes the count of positions past the limit, so that the answer doesn't
// depend on how the work was really divided. Returns none if the expanded listings don't get there.
// `repeats` has every listing whose position was listed before, in order.
pub fn Lineage.cutoff(self, repeats: [Size], limit: Size) -> Cutoff? {
  claim if result is some(reached) { limit < reached.positions <= @listed }

  var listings: Size = start_listings, expanded: Size = 0, repeats_passed: Size = 0
  loop {
    invariant listings == @listed_after(expanded)

    positions = listings - repeats.partition_point(repeat => repeat < listings)
    if positions > limit { return Cutoff { listings, positions } }
    waiting = positions - (expanded - repeats_passed)
    if waiting == 0 { return none }

    // This takes many steps at once, if they're all full and none of them can pass the limit.
    steps = max(1, min(waiting, (limit - positions) / Direction.all.size) / positions_per_step)
    var end = expanded + min(steps * positions_per_step, waiting)
    while repeats.get(repeats_passed) is some(repeat) and repeat <= end {
      (repeats_passed, end) = (repeats_passed + 1, end + 1)
    }

    listings += count_children(try @broods.slice(expanded, end))
    expanded = end
  }
}
