// Why a search by swings misses no position. A tray with all 64 squares full is left until last,
// since its keys don't say which axis they're along.
part of search

spec fn position_at(level: Level, listing: Int) -> Layer {
  opaque
  swing.position_of(end_of(level, listing))
}

spec fn crosses_columns(level: Level, listing: Int) -> Bool {
  not is_along_columns(end_of(level, listing))
}

// Says whether a position is among the first listings.
spec fn is_found(level: Level, position: Layer, listed: Int) -> Bool {
  any listing in 0..listed { position_at(level, listing) == position }
}

// The start is listed once for each axis.
proof fn the_start_is_listed(level: Level) {
  claim position_at(level, 0) == level.seeds and position_at(level, 1) == level.seeds
  claim crosses_columns(level, 1) and crosses_columns(level, 0) == is_full(level.seeds)

  swing.ends_unpack(level.seeds, false)
  swing.ends_unpack(level.seeds, not is_full(level.seeds))
}

// A swing's ends are where the two tilts across leave any listing that leads to it.
proof fn ends_of_a_swing(level: Level, listing: Int) {
  spec position = position_at(level, listing)
  spec is_columns = crosses_columns(level, listing)
  spec near = swing.near_end_of(level.tray, swing_of(level, listing))
  spec far = swing_of(level, listing)

  require not is_full(position)

  claim is_along_columns(near) == is_columns and is_along_columns(far) == is_columns
  claim swing.position_of(near) == tilted(level.tray, position, near_way(is_columns))
  claim swing.position_of(far) == tilted(level.tray, position, far_way(is_columns))

  tilt.full_trays_are_apart(level.tray, position, near_way(is_columns))
  swing.ends_unpack(tilted(level.tray, position, near_way(is_columns)), is_columns)
  swing.ends_unpack(tilted(level.tray, position, far_way(is_columns)), is_columns)
  tilt.only_the_last_tilt_counts(level.tray, position, far_way(is_columns), near_way(is_columns))
}

// The listing that added this one, among those that have been expanded.
spec fn parent_of(level: Level, listing: Int, expanded: Int) -> Int {
  opaque

  require expanded >= 0
  claim if listed_after(level, 0) <= listing < listed_after(level, expanded) {
    0 <= result < expanded
      and listed_after(level, result) <= listing < listed_after(level, result + 1)
  }

  if expanded == 0 or listed_after(level, expanded - 1) <= listing { return expanded - 1 }
  parent_of(level, listing, expanded - 1)
}

// The tilt that led from its parent to a listing.
spec fn way_to(level: Level, listing: Int, parent: Int) -> Direction {
  is_near = listing == listed_after(level, parent) and swing.has_near_end(brood_of(level, parent))
  is_columns = crosses_columns(level, parent)
  if is_near { near_way(is_columns) } else { far_way(is_columns) }
}

// Every listing after the start is one tilt from an earlier one, and is crossed the other way.
proof fn listings_have_parents(level: Level, listing: Int) {
  require not is_full(level.seeds), is_listing(level, listing)
  decreases listing

  spec parent = parent_of(level, listing, listing)
  claim not is_full(position_at(level, listing))
  claim if listing >= 2 {
    0 <= parent < listing
      and is_listing(level, parent)
      and crosses_columns(level, listing) != crosses_columns(level, parent)
      and position_at(level, listing)
        == tilted(level.tray, position_at(level, parent), way_to(level, listing, parent))
  }

  listings.at_the_start(level)
  the_start_is_listed(level)
  if listing >= 2 {
    listings_have_parents(level, parent)
    listings.one_expansion(level, parent)
    ends_of_a_swing(level, parent)
    tilt.full_trays_are_apart(
      level.tray,
      position_at(level, parent),
      way_to(level, listing, parent),
    )
  }
}

// Expanding a listing finds both of the positions that are across from it.
proof fn tilts_across_are_found(level: Level, listing: Int, way: Direction) {
  require not is_full(level.seeds), is_listing(level, listing)
  require is_vertical(way) == crosses_columns(level, listing)
  decreases listing

  spec next = tilted(level.tray, position_at(level, listing), way)
  claim is_found(level, next, listed_after(level, listing + 1))

  listings_have_parents(level, listing)
  ends_of_a_swing(level, listing)
  listings.one_expansion(level, listing)
  reached = swing_of(level, listing)
  if range_list(0, listing).first_where(it => swing_of(level, it) == reached) is some(earlier) {
    listings.listed_in_time(level, earlier, listing)
    listings_have_parents(level, earlier)
    ends_of_a_swing(level, earlier)
    tilts_across_are_found(level, earlier, way)
    listings.listings_only_grow(level, earlier + 1, listing + 1)
  } else {
    prove brood_of(level, listing) == listings.outcome_at(level, listing)
    swing.outcomes_unpack(level.tray, level.cups, end_of(level, listing))
    if next != position_at(level, listing) {
      is_second = way is :right | :down and swing.has_near_end(brood_of(level, listing))
      child = listed_after(level, listing) + Int(is_second)
      prove position_at(level, child) == next
    }
  }
}

// The other two are across from its parent too, or from the start's other listing.
proof fn all_tilts_are_found(level: Level, listing: Int, way: Direction, expanded: Int) {
  require not is_full(level.seeds), is_listing(level, listing), expanded >= max(listing + 1, 2)

  spec next = tilted(level.tray, position_at(level, listing), way)
  claim is_found(level, next, listed_after(level, expanded))

  the_start_is_listed(level)
  listings_have_parents(level, listing)
  if is_vertical(way) == crosses_columns(level, listing) {
    // This is the listing's own axis to cross.
    tilts_across_are_found(level, listing, way)
    listings.listings_only_grow(level, listing + 1, expanded)
  } else if listing < 2 {
    tilts_across_are_found(level, 1 - listing, way)
    listings.listings_only_grow(level, 2 - listing, expanded)
  } else {
    parent = parent_of(level, listing, listing)
    before = position_at(level, parent)
    tilt.only_the_last_tilt_counts(level.tray, before, way_to(level, listing, parent), way)
    tilts_across_are_found(level, parent, way)
    listings.listings_only_grow(level, parent + 1, expanded)
  }
}

proof fn horizons_widen(level: Level, fewer: Int, more: Int) {
  require 0 <= fewer <= more
  decreases more
  claim horizon(level, fewer) <= horizon(level, more)

  if fewer > 0 {
    horizons_widen(level, fewer - 1, more - 1)
    listings.listings_only_grow(level, horizon(level, fewer - 1), horizon(level, more - 1))
  }
}

// The search is breadth first: wherever some moves lead is listed within that many tilts.
proof fn every_position_is_found(level: Level, moves: [Direction]) {
  decreases moves.size
  claim is_found(level, seeds_after(level, moves), horizon(level, moves.size + 1))

  the_start_is_listed(level)
  horizons_widen(level, 1, moves.size + 1)
  if is_full(level.seeds) {
    full_trays_stay(level, moves)
  } else if moves.last() is some(last) {
    earlier = moves[..moves.size - 1]
    every_position_is_found(level, earlier)
    horizons_widen(level, 1, moves.size)
    listings.all_are_listings(level, horizon(level, moves.size - 1))
    (reach, before) = (horizon(level, moves.size), seeds_after(level, earlier))
    if range_list(0, reach).first_where(it => position_at(level, it) == before) is some(listing) {
      all_tilts_are_found(level, listing, last, reach)
    }
  }
}

proof fn full_trays_stay(level: Level, moves: [Direction]) {
  require is_full(level.seeds)
  claim seeds_after(level, moves) == level.seeds

  if moves.last() is some(last) {
    full_trays_stay(level, moves[..moves.size - 1])
    tilt.full_trays_are_apart(level.tray, level.seeds, last)
  }
}

// Some moves can only win if a listing within that many tilts is marked as a win.
proof fn every_win_is_found(level: Level, moves: [Direction], listed: Int) {
  require is_first_win(level, 0, listed, none), horizon(level, moves.size + 1) <= listed
  claim not wins(level, moves)

  every_position_is_found(level, moves)
  prove every listing in 0..listed { not is_sorted(position_at(level, listing), level.cups) } by {
    swing.outcomes_unpack(level.tray, level.cups, end_of(level, listing))
  }
}

proof fn a_finished_search_is_complete(level: Level, listed: Int) {
  require listed_after(level, listed) == listed, is_first_win(level, 0, listed, none)
  claim is_hopeless(level)

  prove every moves: Moves { not wins(level, moves.ways) } by {
    every_win_is_found(level, moves.ways, listed)
  }
}

proof fn the_first_win_is_nearest(level: Level, win: Int, tilts: Int) {
  require is_first_win(level, 0, win, none), horizon(level, tilts) <= win
  claim takes_at_least(level, tilts)

  prove every moves: List<Direction> { moves.size >= tilts or not wins(level, moves) } by {
    horizons_widen(level, moves.size + 1, tilts)
    every_win_is_found(level, moves, win)
  }
}

proof fn moves_carry_on(level: Level, way: Direction, moves: [Direction]) {
  claim seeds_after(after_a_tilt(level, way), moves) == seeds_after(level, [way] + moves)

  if moves.size > 0 { moves_carry_on(level, way, moves[..moves.size - 1]) }
}

pub proof fn hopeless_stays_hopeless(level: Level, way: Direction) {
  require is_hopeless(level)
  claim is_hopeless(after_a_tilt(level, way))

  prove every moves: Moves { not wins(after_a_tilt(level, way), moves.ways) } by {
    moves_carry_on(level, way, moves.ways)
  }
}

pub proof fn listings_stay_inside(level: Level, listing: Int) {
  require is_inside(level.seeds, level.tray), is_listing(level, listing)
  decreases listing
  claim is_inside(swing.position_of(end_of(level, listing)), level.tray)

  the_start_is_listed(level)
  if not is_full(level.seeds) and listing >= 2 {
    parent = parent_of(level, listing, listing)
    listings_have_parents(level, listing)
    listings_stay_inside(level, parent)
    tilt.seeds_stay_inside(level.tray, position_at(level, parent), way_to(level, listing, parent))
  }
}
