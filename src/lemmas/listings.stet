// How a search's listings and swings grow, in the terms that the real searches' loops need.
part of listings

proof fn ends_only_grow(level: Level, fewer: Int, more: Int) {
  require fewer <= more
  decreases more - fewer
  claim ends_after(level, fewer).is_prefix_of(ends_after(level, more))

  if fewer < more { ends_only_grow(level, fewer, more - 1) }
}

pub proof fn listings_only_grow(level: Level, fewer: Int, more: Int) {
  require fewer <= more
  claim listed_after(level, fewer) <= listed_after(level, more)
}

pub proof fn at_the_start(level: Level) {
  claim listed_after(level, 0) == 2 and is_listing(level, 0) and is_listing(level, 1)
  claim are_ends(level, 0, swing.first_ends(level.seeds))
  claim every shard: Int? { swings_in(level, shard, 0).is_empty() }
}

// Whatever is listed was listed before its own turn came.
pub proof fn listed_in_time(level: Level, listing: Int, expanded: Int) {
  require 0 <= listing < listed_after(level, expanded)
  decreases max(expanded, 0)
  claim is_listing(level, listing)

  if expanded <= listing {
    listings_only_grow(level, expanded, listing)
  } else {
    if listing < listed_after(level, expanded - 1) { listed_in_time(level, listing, expanded - 1) }
  }
}

proof fn ends_are_settled(level: Level, listing: Int, expanded: Int) {
  require 0 <= listing < listed_after(level, expanded)
  claim ends_after(level, expanded).get(listing) == end_of(level, listing)

  ends_only_grow(level, min(listing, expanded), max(listing, expanded))
}

// What expanding one listing adds.
pub proof fn one_expansion(level: Level, parent: Int) {
  require parent >= 0

  spec brood = brood_of(level, parent)
  spec first = listed_after(level, parent)
  spec reached = swing_of(level, parent)
  claim listed_after(level, parent + 1) == first + child_count(brood)
  claim if has_near_end(brood) { end_of(level, first) == near_end_of(level.tray, reached) }
  claim if has_far_end(brood) { end_of(level, first + Int(has_near_end(brood))) == reached }
  claim if brood != 0 { shard_in(brood) == shard_of(reached) }

  swing.outcomes_unpack(level.tray, level.cups, end_of(level, parent))
  before = ends_after(level, parent)
  prove every i in 0..before.size { before[i] == end_of(level, i) } by {
    ends_are_settled(level, i, parent)
  }

  prove ends_after(level, parent + 1) == before + children(level, reached, brood) by {
    unfold brood_of(level, parent)
  }

  if child_count(brood) >= 1 { ends_are_settled(level, first, parent + 1) }
  if child_count(brood) == 2 { ends_are_settled(level, first + 1, parent + 1) }
}

pub proof fn children_add_up(level: Level, first: Int, broods: [Brood]) {
  require are_broods(level, first, broods)
  claim listed_after(level, first + broods.size)
    == listed_after(level, first) + broods.sum(brood => child_count(brood))

  if broods.size > 0 {
    children_add_up(level, first, broods[..broods.size - 1])
    one_expansion(level, first + broods.size - 1)
  }
}

// Listings that add nothing change nothing.
proof fn nothing_is_added(level: Level, first: Int, end: Int) {
  require 0 <= first <= end, every listing in first..end { brood_of(level, listing) == 0 }
  decreases end - first
  claim listed_after(level, end) == listed_after(level, first)
  claim every shard: Int? {
    swings_in(level, shard, end) == swings_in(level, shard, first)
  }

  if first < end {
    nothing_is_added(level, first, end - 1)
    one_expansion(level, end - 1)
  }
}

pub proof fn zeros_are_skipped(parents: Run, broods: [Brood], from: Int, to: Int) {
  require parents.has_broods(broods), 0 <= from <= to <= broods.size
  require every i in from..to { broods[i] == 0 }
  claim parents.up_to(to).children() == parents.up_to(from).children()
  claim every shard: Int? {
    swings_in(parents.level, shard, parents.first + to)
      == swings_in(parents.level, shard, parents.first + from)
  }

  nothing_is_added(parents.level, parents.first + from, parents.first + to)
}

pub proof fn swings_only_grow(level: Level, shard: Int?, fewer: Int, more: Int) {
  require 0 <= fewer <= more
  decreases more - fewer
  claim swings_in(level, shard, fewer).is_prefix_of(swings_in(level, shard, more))

  if fewer < more { swings_only_grow(level, shard, fewer, more - 1) }
}

// Where a listing's swing is kept.
pub proof fn swing_is_kept(level: Level, shard: Int?, listing: Int, expanded: Int) {
  require 0 <= listing < expanded

  spec at = swings_in(level, shard, listing).size
  spec is_added = brood_of(level, listing) != 0 and is_for(level, listing, shard)
  claim swings_in(level, shard, listing + 1).size == at + Int(is_added)
  claim if is_added {
    swings_in(level, shard, expanded).get(at) == swing_of(level, listing)
  }
}

pub spec fn adds_to(brood: Brood, shard: Int?) -> Bool {
  brood != 0 and (shard is none or shard == shard_in(brood))
}

pub proof fn swings_add_up(level: Level, shard: Int?, first: Int, broods: [Brood]) {
  require are_broods(level, first, broods)
  claim swings_in(level, shard, first + broods.size).size
    == swings_in(level, shard, first).size + broods.count(brood => adds_to(brood, shard))

  if broods.size > 0 {
    swings_add_up(level, shard, first, broods[..broods.size - 1])
    one_expansion(level, first + broods.size - 1)
  }
}

// A shard has the swings that were reached and are meant for it.
pub proof fn shards_have_their_swings(level: Level, shard: Int?, expanded: Int, reached: Key) {
  require expanded >= 0, every listing in 0..expanded { is_listing(level, listing) }
  claim swings_in(level, shard, expanded).has(reached)
    == (is_reached(level, reached, expanded) and (shard is none or shard == shard_of(reached)))

  if expanded > 0 {
    shards_have_their_swings(level, shard, expanded - 1, reached)
  }
}

pub proof fn who_sends(level: Level, shard: Int?, first: Int, end: Int) {
  decreases end - first

  spec all = senders(level, shard, first, end)
  claim every listing in all { first <= listing < end and is_for(level, listing, shard) }
  claim if shard is none and first <= end { all == range_list(first, end) }
  claim every listing in first..end {
    not is_for(level, listing, shard)
      or all.get(senders(level, shard, first, listing).size) == listing
  }

  if first < end { who_sends(level, shard, first, end - 1) }
}

// Says whether these are the swings that some listings lead to.
pub spec fn are_swings(level: Level, listings: [Int], swings: [Key]) -> Bool {
  swings.size == listings.size
    and every i in 0..listings.size { swings[i] == swing_of(level, listings[i]) }
}

// A shard that's given a run of listings' swings all at once does what it would one at a time.
pub proof fn a_run_is_added(level: Level, shard: Int?, first: Int, end: Int, sent: [Key]) {
  spec listings = senders(level, shard, first, end)
  spec known = swings_in(level, shard, first)

  require 0 <= first <= end, every listing in 0..end { is_listing(level, listing) }
  require are_swings(level, listings, sent)
  decreases end - first

  claim with_all(known, sent) == swings_in(level, shard, end)
  claim every i in 0..sent.size {
    (brood_of(level, listings[i]) == 0) == (known.has(sent[i]) or sent[..i].has(sent[i]))
  }

  if first < end {
    unfold swings_in(level, shard, end)
    if is_for(level, end - 1, shard) {
      earlier = sent[..sent.size - 1]
      a_run_is_added(level, shard, first, end - 1, earlier)
      shards_have_their_swings(level, shard, end - 1, swing_of(level, end - 1))
    } else {
      a_run_is_added(level, shard, first, end - 1, sent)
    }
  }
}

pub proof fn all_are_listings(level: Level, expanded: Int) {
  claim every listing in 0..listed_after(level, expanded) { is_listing(level, listing) } by {
    listed_in_time(level, listing, expanded)
  }
}

pub proof fn descendants_keep_order(level: Level, earlier: Int, later: Int, tilts: Int) {
  require tilts >= 0
  decreases tilts
  claim if earlier <= later {
    descendants_from(level, earlier, tilts) <= descendants_from(level, later, tilts)
  }

  claim if listed_after(level, earlier) <= later {
    descendants_from(level, earlier, tilts + 1) <= descendants_from(level, later, tilts)
  }

  if tilts > 0 {
    descendants_keep_order(level, earlier, later, tilts - 1)
    bound = descendants_from(level, later, tilts - 1)
    listings_only_grow(level, min(descendants_from(level, earlier, tilts - 1), bound), bound)
    listings_only_grow(level, min(descendants_from(level, earlier, tilts), bound), bound)
  }
}
