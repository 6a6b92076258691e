// Why a search never gives up on a level that the generator has counted, wherever the player has
// got to. Each position has two swings, and each swing adds at most two listings.
part of search

spec fn is_within(level: Level, other: Level, listed: Int) -> Bool {
  other.tray == level.tray
    and listed_after(other, listed) == listed
    and is_found(other, level.seeds, listed)
}

pub proof fn a_short_search_is_small(level: Level, other: Level, listed: Int) {
  require other.tray == level.tray, other.seeds == level.seeds
  require listed_after(other, listed) == listed, listed < usual_limit / 4
  claim is_small(level)

  the_start_is_listed(other)
}

// No tilt leads out of the positions that a finished search has listed.
proof fn there_is_no_way_out(level: Level, listed: Int, position: Layer, way: Direction) {
  require listed_after(level, listed) == listed, is_found(level, position, listed)
  claim is_found(level, tilted(level.tray, position, way), listed)

  listings.all_are_listings(level, listed)
  if is_full(level.seeds) {
    full_trays_list_nothing(level, listed)
    the_start_is_listed(level)
    tilt.full_trays_are_apart(level.tray, position, way)
  } else if range_list(0, listed).first_where(it => position_at(level, it) == position)
      is some(at) {
    all_tilts_are_found(level, at, way, listed)
  }
}

proof fn full_trays_list_nothing(level: Level, expanded: Int) {
  require is_full(level.seeds), expanded >= 0
  claim listed_after(level, expanded) == 2

  if expanded > 0 {
    parent = expanded - 1
    full_trays_list_nothing(level, parent)
    listings.one_expansion(level, parent)
    the_start_is_listed(level)
    swing.outcomes_unpack(level.tray, level.cups, end_of(level, parent))
    tilt.full_trays_are_apart(level.tray, level.seeds, near_way(crosses_columns(level, parent)))
  }
}

pub proof fn small_stays_small(level: Level, way: Direction) {
  require is_small(level)
  claim is_small(after_a_tilt(level, way))

  prove every other: Level {
    every listed in 0..usual_limit / 4 {
      if is_within(level, other, listed) { is_within(after_a_tilt(level, way), other, listed) }
    }
  } by {
    there_is_no_way_out(other, listed, level.seeds, way)
  }
}

proof fn listings_stay_within(level: Level, other: Level, listed: Int, listing: Int) {
  require is_within(level, other, listed), not is_full(level.seeds), is_listing(level, listing)
  decreases listing
  claim is_found(other, position_at(level, listing), listed)

  the_start_is_listed(level)
  listings_have_parents(level, listing)
  if listing >= 2 {
    parent = parent_of(level, listing, listing)
    listings_stay_within(level, other, listed, parent)
    there_is_no_way_out(other, listed, position_at(level, parent), way_to(level, listing, parent))
  }
}

// The swings along one axis of the first listings' positions.
spec fn swings_along(level: Level, listed: Int, is_columns: Bool) -> [Key] {
  range_list(0, listed)
    .map(it => end_at(tilted(level.tray, position_at(level, it), far_way(is_columns)), is_columns))
}

spec fn all_swings(level: Level, listed: Int) -> [Key] {
  swings_along(level, listed, false) + swings_along(level, listed, true)
}

proof fn swings_stay_within(level: Level, other: Level, listed: Int, listing: Int) {
  require is_within(level, other, listed), not is_full(level.seeds), is_listing(level, listing)
  claim all_swings(other, listed).has(swing_of(level, listing))

  listings_stay_within(level, other, listed, listing)
}

proof fn each_swing_is_new(level: Level, other: Level, listed: Int, expanded: Int) {
  require is_within(level, other, listed), not is_full(level.seeds), expanded >= 0
  decreases expanded

  spec swings = listings.swings_in(level, none, expanded)
  claim listed_after(level, expanded) <= 2 + 2 * swings.size
  claim swings.all_distinct(key => key)
  claim every key in swings {
    listings.is_reached(level, key, expanded) and all_swings(other, listed).has(key)
  }

  if expanded > 0 {
    each_swing_is_new(level, other, listed, expanded - 1)
    listings.one_expansion(level, expanded - 1)
    if is_listing(level, expanded - 1) { swings_stay_within(level, other, listed, expanded - 1) }
  }
}

proof fn listings_are_bounded(level: Level, other: Level, listed: Int, expanded: Int) {
  require is_within(level, other, listed), expanded >= 0
  claim listed_after(level, expanded) <= 2 + 4 * listed

  if is_full(level.seeds) {
    full_trays_list_nothing(level, expanded)
  } else {
    each_swing_is_new(level, other, listed, expanded)
    pigeonhole(listings.swings_in(level, none, expanded), key => key, all_swings(other, listed))
  }
}

proof fn small_levels_list_little(level: Level, expanded: Int) {
  require is_small(level), expanded >= 0
  claim listed_after(level, expanded) <= usual_limit

  prove every other: Level {
    every listed in 0..usual_limit / 4 {
      if is_within(level, other, listed) { listed_after(level, expanded) <= usual_limit }
    }
  } by {
    listings_are_bounded(level, other, listed, expanded)
  }
}
