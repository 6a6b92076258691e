// Finds every position that tilting can reach, in order of how many tilts it takes.
//
// It goes in rounds. Each batch lists some positions and finds the swings that they lead to, each
// shard adds those that are meant for it, and then each batch learns which of its swings were new.
//
// A corner is a position that's at rest along both axes, and so is an end of two swings. Usually
// the second is reached from the corner itself, which isn't listed again. If not, the corner is
// listed twice. That's harmless, and each of its listings is noted as a collision, to keep the
// counts exact.
part lemmas/explorer

import ./batch { Batch, Collision, Counts }
import ./key_set { Key, KeySet }
import ./level { Level }
import ./lineage { Brood, Lineage }
import ./listings { Run, is_first_win, listed_after, swings_in }
import ./swing { Axes, shard_count }

const batch_count = 4

// A round stays on one core if it has fewer broods than this, or the search has fewer listings,
// since waking the other cores would cost more than they'd save. These two only affect speed.
const least_broods_to_share = 256
const least_listings_to_share = 10_000

// A brood has at most two children, and expanding each adds at most two more.
const max_grandchildren = 4

// The start is listed twice, as 0 and then as this.
const start_again = lineage.start_listings - 1

// A set of swings, and which of those that each batch last sent it were new.
type Shard { swings: KeySet, is_new: [List<Bool>; batch_count] }

// A place in the lineage: how many broods come before it, and how many swings they put in each
// shard.
type Mark { broods: Size = 0, swings: Counts = [0; shard_count] }

pub type Explorer {
  pub readonly lineage: Lineage,
  // The first of the expanded listings in which every seed is in its cup.
  pub readonly first_win: Size?,
  axes: Axes,
  shards: [Shard; shard_count],
  batches: [Batch; batch_count],
  // The children of the broods before this have been expanded.
  expanded: Mark,
  collisions: List<Collision>,
  pub readonly level: ProofOnly<Level>,
}

// `expected` is how many positions it's likely to be asked for, and only affects its speed.
pub fn Explorer.new(level: Level, expected: Size) -> Explorer {
  claim result.level == level and result.is_right()

  // A swing seldom adds more than 1.7 positions, on average. The sets grow if they need to.
  swings_per_shard = expected * 10 / 17 / shard_count
  shard = Shard { swings: KeySet.new(swings_per_shard), is_new: [List<Bool>(); batch_count] }
  var explorer = Explorer {
    lineage: Lineage.new(),
    first_win: none,
    axes: Axes.new(level.tray, level.cups),
    shards: [shard; shard_count],
    batches: [Batch.new(); batch_count],
    expanded: Mark {},
    collisions: [],
    level: proof_only(level),
  }

  proof listings.at_the_start(level)
  start: ProofOnly<Run> = proof_only(Run { level, first: 0, end: lineage.start_listings })
  explorer.batches[0].start_at(level)
  explorer.batches[0].cross(explorer.axes, only_corners: false, run: start)
  explorer.finish_round(1, proof_only([start]))
  explorer
}

pub fn Explorer.is_finished(self) -> Bool { @lineage.waiting() == 0 }

pub fn Explorer.least_count(self) -> Size { @lineage.least_count(@collisions.size) }

// Returns a little less than the number of positions that have been listed, as a rule. It leaves
// out the start's second listing, and a guess at the other repeats. Those among the waiting
// listings haven't collided yet, so it allows one and a half for each collision so far. The guess
// only decides when a search stops to count exactly, so it only affects speed.
pub fn Explorer.likely_count(self) -> Int { @lineage.listed - 1 - @collisions.size * 3 / 2 }

// Expands some more listings, but not so many that they add much more than `room`. How many it
// takes at a time only affects speed, and how much memory a search uses past its limit.
pub fn Explorer.advance(edit self, room: Size) {
  proved require @is_right()
  claim @level == old @level and @is_right()

  end = min(@lineage.broods.size, @expanded.broods + room / max_grandchildren + 1)
  (marks, count) = @divide(@expanded, end)
  runs = @list_and_cross(marks[..count + 1], only_corners: false)
  @expanded = marks[count]
  @finish_round(count, runs)
}

// Shares out a round's broods. Returns where each batch starts and ends, and how many there are.
fn Explorer.divide(self, start: Mark, end: Size) -> ([Mark; batch_count + 1], Size) {
  proved require @lineage.is_of(@level) and start.is_in(@level)
  proved require start.broods <= end <= @lineage.broods.size
  claim 1 <= result.1 <= batch_count and result.0[0] == start
  claim are_in_order(@level, result.0[..result.1 + 1], end)

  is_small = end - start.broods < least_broods_to_share or @lineage.listed < least_listings_to_share
  count = if is_small { 1 } else { batch_count }
  total = min(end - start.broods, count * batch.max_broods)
  var marks = [start; batch_count + 1]
  for i in 1..count + 1 {
    invariant marks[0] == start and are_in_order(@level, marks[..i], end)

    marks[i] = @mark_at(marks[i - 1], start.broods + total * i / count)
  }

  (marks, count)
}

// Returns the mark that's further on, at `end`.
inline fn Explorer.mark_at(self, earlier: Mark, end: Size) -> Mark {
  proved require @lineage.is_of(@level) and earlier.is_in(@level)
  claim earlier.broods <= result.broods == end and result.is_in(@level)

  broods = @lineage.broods[earlier.broods..end]
  added = batch.count_swings(broods)
  var mark = Mark { ..earlier, broods: end }
  for shard in 0..shard_count {
    proof listings.swings_add_up(@level, shard, earlier.broods, broods)
    mark.swings[shard] += added[shard]
  }

  mark
}

// Gives each batch the children of the broods between two marks, and returns those runs.
fn Explorer.list_and_cross(edit self, marks: [Mark], only_corners: Bool) -> ProofOnly<List<Run>> {
  proved require @has_found(@lineage.broods.size) and 2 <= marks.size <= batch_count + 1
  proved require are_in_order(@level, marks, @lineage.broods.size)
  claim result.size == marks.size - 1
  claim are_joined(
    result,
    Run { level: @level, first: marks[0].broods, end: marks[marks.size - 1].broods }.children(),
  )
  claim every i in 0..result.size { is_crossed(@batches[i], result[i], not only_corners) }

  for_each(edit @batches[..marks.size - 1], marks.size > 2, (i, edit part) => {
    invariant every j in 0..i {
      is_crossed(@batches[j], between(@level, marks, j).children(), not only_corners)
    }

    run = list(edit part, @shards, @lineage, @axes, marks[i], marks[i + 1], @level)
    part.cross(@axes, only_corners, run)
  })

  proof_only(range_list(0, marks.size - 1).map(i => between(@level, marks, i).children()))
}

// Has a batch list the children of the broods between two marks, and returns that run.
inline fn list(
  edit part: Batch,
  shards: [Shard; shard_count],
  tree: Lineage,
  axes: Axes,
  start: Mark,
  end: Mark,
  level: ProofOnly<Level>,
) -> ProofOnly<Run> {
  proved require start.broods <= end.broods <= tree.broods.size
  proved require start.is_in(level) and end.is_in(level) and axes.tray == level.tray
  proved require tree.is_of(level) and are_filled(shards, level, tree.broods.size)
  claim result == Run { level, first: start.broods, end: end.broods }.children()
  claim part.has_ends(result)

  parents: ProofOnly<Run> = proof_only(Run { level, first: start.broods, end: end.broods })
  for from, shard in shards {
    proof listings.swings_only_grow(level, from, end.broods, tree.broods.size)
    part.load(from, shard.swings.keys()[start.swings[from]..end.swings[from]], parents)
  }

  part.list(axes, tree.broods[start.broods..end.broods], parents)
  proof_only(parents.children())
}

fn Explorer.finish_round(edit self, count: Size, runs: ProofOnly<List<Run>>) {
  spec first = old @lineage.broods.size
  spec end = listed_after(old @level, old @expanded.broods)
  proved require @has_found(first) and runs.size == count <= batch_count
  proved require are_joined(runs, Run { level: @level, first, end })
  proved require every i in 0..count { is_crossed(@batches[i], runs[i], true) }
  claim @lineage.broods.size == end and @has_found(end)

  proof listings.all_are_listings(@level, @expanded.broods)
  @look_up(count, is_adding: true, runs, proof_only(Run { level: @level, first, end }))
  for i, part in @batches[..count] {
    invariant @lineage.is_of(@level) and @lineage.broods.size == (runs.get(i)?.first else end)

    part.report(@lineage.broods.size, edit @first_win, edit @collisions, proof_only(runs[i]))
    spec before = @lineage
    @lineage.extend(part.broods())
    proof lineage.it_grows_in_step(@level, before, part.broods(), @lineage)
  }
}

// Each shard looks up the swings that it was sent, and then each batch collects its answers.
fn Explorer.look_up(
  edit self,
  count: Size,
  is_adding: Bool,
  runs: ProofOnly<List<Run>>,
  round: ProofOnly<Run>,
) {
  spec known = old @lineage.broods.size
  proved require runs.size == count <= batch_count and round.level == @level
  proved require are_filled(@shards, @level, known)
  proved require every i in 0..count { is_crossed(@batches[i], runs[i], is_adding) }
  proved require not is_adding or (round.first == known and is_next(runs, round))
  claim are_filled(@shards, @level, if is_adding { round.end } else { known })
  claim every i in 0..count { is_answered(@batches[i], runs[i], is_adding) }

  spec after = if is_adding { round.end } else { known }
  for_each(edit @shards, count > 1, (i, edit shard) => {
    invariant every j in 0..i {
      @shards[j].swings.keys() == swings_in(@level, j, after)
        and (not is_adding or @shards[j].has_answers(j, runs))
    }

    invariant every j in i..shard_count { @shards[j].swings.keys() == swings_in(@level, j, known) }

    if is_adding {
      shard.add(i, @batches[..count], runs, round)
    } else {
      shard.find(i, @batches[..count])
    }
  })

  for_each(edit @batches[..count], count > 1, (from, edit part) => {
    collect(edit part, from, @shards, runs, is_adding)
  })
}

inline fn Shard.add(
  edit self,
  index: Size,
  batches: [Batch],
  runs: ProofOnly<List<Run>>,
  round: ProofOnly<Run>,
) {
  proved require index < shard_count and runs.size == batches.size <= batch_count
  proved require is_next(runs, round) and every i in 0..runs.size { batches[i].is_sent(runs[i]) }
  proved require @swings.keys() == swings_in(round.level, index, round.first)
  claim @swings.keys() == swings_in(round.level, index, round.end) and @has_answers(index, runs)

  for from, part in batches {
    invariant @swings.keys() == swings_in(round.level, index, runs.get(from)?.first else round.end)

    sent = part.outbox(index)
    proof {
      batch.outboxes_are_right(part, runs[from], index)
      listings.a_run_is_added(round.level, index, runs[from].first, runs[from].end, sent)
    }

    @is_new[from].grow_to(sent.size, false)
    @swings.add_all(sent, edit @is_new[from][..sent.size])
  }
}

inline fn Shard.find(edit self, index: Size, batches: [Batch]) {
  claim @swings.keys() == old @swings.keys()

  for from, part in batches {
    sent = part.outbox(index)
    @is_new[from].grow_to(sent.size, false)
    @swings.find_all(sent, edit @is_new[from][..sent.size])
  }
}

inline fn collect(
  edit part: Batch,
  index: Size,
  shards: [Shard; shard_count],
  runs: ProofOnly<List<Run>>,
  is_adding: Bool,
) {
  proved require index < runs.size and is_crossed(part, runs[index], is_adding)
  proved require not is_adding or every i in 0..shard_count { shards[i].has_answers(i, runs) }
  claim is_answered(part, runs[index], is_adding)

  run: ProofOnly<Run> = proof_only(runs[index])
  for i, shard in shards {
    invariant part.has_wins(run)
      and (not is_adding or part.is_sent(run) and part.is_settled(run, i))

    part.settle(i, shard.is_new[index], run)
  }

  part.finish()
}

// What there is to know about all the listings, including those that are waiting.
pub data Survey {
  first_win: Size?,
  // The listings whose positions were listed before, in order.
  repeats: List<Size>,
}

// This looks at the waiting listings as a round would, but adds nothing.
pub fn Explorer.survey(edit self) -> Survey {
  proved require @is_right()
  claim @level == old @level and @lineage == old @lineage and @is_right()
  claim is_first_win(@level, 0, @lineage.listed, result.first_win)

  var first_win = @first_win, collisions = copy @collisions
  var start = @expanded, listing = @lineage.broods.size
  while start.broods < @lineage.broods.size {
    invariant listing == listed_after(@level, start.broods)
    invariant is_first_win(@level, 0, listing, first_win)

    (marks, count) = @divide(start, @lineage.broods.size)
    runs = @list_and_cross(marks[..count + 1], only_corners: true)
    spec end = listed_after(@level, marks[count].broods)
    @look_up(count, is_adding: false, runs, proof_only(Run { level: @level, first: listing, end }))
    for i, part in @batches[..count] {
      invariant listing == (runs.get(i)?.first else end)

      part.report(listing, edit first_win, edit collisions, proof_only(runs[i]))
      listing += part.broods().size
    }

    start = marks[count]
  }

  Survey { first_win, repeats: repeats_among(collisions) }
}

fn repeats_among(collisions: [Collision]) -> List<Size> {
  keys = collisions.map(it => Key { first: it.position.small, second: it.position.large })
  var seen = KeySet.new(keys.size)
  var is_new = List.filled(keys.size, false)

  // The start's repeat isn't among the collisions, and the counts would be one too high without it.
  var repeats: List<Size> = [start_again]
  seen.add_all(keys, edit is_new)
  for i, collision in collisions {
    if not is_new[i] { repeats.push(collision.listing) }
  }

  repeats
}

inline fn for_each<T>(edit items: [T], uses_cores: Bool, work: pure fn(Int, edit T)) {
  if uses_cores {
    items.parallel_each(work)
  } else {
    for i, edit item in items { work(i, edit item) }
  }
}
