// Finds every position that tilting can reach, in order of how many tilts it takes.
//
// It goes in rounds. Each batch lists some positions and finds the swings that they lead to, each
// shard adds those that are meant for it, and then each batch learns which of its swings were new.
//
// A corner is a position that's at rest along both axes, and so is an end of two swings. Usually
// the second is reached from the corner itself, which isn't listed again. If not, the corner is
// listed twice. That's harmless, and each of its listings is noted as a collision, to keep the
// counts exact.
import ./batch { Batch, Collision, Counts }
import ./grid { Layer }
import ./key_set { Key, KeySet }
import ./level { Level }
import ./lineage { Brood, Lineage }
import ./swing { Axes, shard_count }

const batch_count = 4

// A set of swings, and which of those that each batch last sent it were new.
type Shard { swings: KeySet, is_new: [List<Bool>; batch_count] }

// A place in the lineage: how many broods come before it, and how many swings they put in each
// shard.
type Mark { broods: Size = 0, swings: Counts = [0; shard_count] }

pub type Explorer {
  pub readonly lineage: Lineage,
  // The first of the expanded listings in which every seed is in its cup.
  pub readonly first_win: Size?,
  axes: Axes,
  shards: [Shard; shard_count],
  batches: [Batch; batch_count],
  // The children of the broods before this have been expanded.
  expanded: Mark,
  collisions: List<Collision>,
}

// `expected` is how many positions it's likely to be asked for, and only affects its speed.
pub fn Explorer.new(level: Level, expected: Size) -> Explorer {
  // A swing seldom adds more than 1.7 positions, on average.
  swings_per_shard = expected * 10 / 17 / shard_count
  shard = Shard { swings: KeySet.new(swings_per_shard), is_new: [List<Bool>(); batch_count] }
  var explorer = Explorer {
    lineage: Lineage.new(),
    first_win: none,
    axes: Axes.new(level.tray, level.cups),
    shards: [shard; shard_count],
    batches: [Batch.new(); batch_count],
    expanded: Mark {},
    collisions: [],
  }

  explorer.batches[0].start_at(level.seeds)
  explorer.batches[0].cross(explorer.axes, only_corners: false)
  explorer.finish_round(1)
  explorer
}

pub fn Explorer.is_finished(self) -> Bool { @lineage.waiting() == 0 }

pub fn Explorer.least_count(self) -> Size { @lineage.least_count(@collisions.size) }

// Returns a little less than the number of positions that have been listed, as a rule.
pub fn Explorer.likely_count(self) -> Int { @lineage.listed - 1 - @collisions.size * 3 / 2 }

// Expands some more listings, but not so many that they add much more than `room`.
pub fn Explorer.advance(edit self, room: Size) {
  end = min(@lineage.broods.size, @expanded.broods + room / 4 + 1)
  (marks, count) = @divide(@expanded, end)
  @list_and_cross(marks[..count + 1], only_corners: false)
  @expanded = marks[count]
  @finish_round(count)
}

// Shares out a round's broods. Returns where each batch starts and ends, and how many there are.
fn Explorer.divide(self, start: Mark, end: Size) -> ([Mark; batch_count + 1], Size) {
  count = if end - start.broods < 256 or @lineage.listed < 10_000 { 1 } else { batch_count }
  total = min(end - start.broods, count * batch.max_broods)
  var marks = [start; batch_count + 1]
  for i in 1..=count {
    marks[i].broods = start.broods + total * i / count
    added = batch.count_swings(@lineage.broods[marks[i - 1].broods..marks[i].broods])
    for shard in 0..shard_count {
      marks[i].swings[shard] = marks[i - 1].swings[shard] + added[shard]
    }
  }

  (marks, count)
}

fn Explorer.list_and_cross(edit self, marks: [Mark], only_corners: Bool) {
  for_each(edit @batches[..marks.size - 1], marks.size > 2, (i, edit part) => {
    (start, end) = (marks[i], marks[i + 1])
    for from, shard in @shards {
      part.load(from, shard.swings.keys()[start.swings[from]..end.swings[from]])
    }

    part.list(@axes, @lineage.broods[start.broods..end.broods])
    part.cross(@axes, only_corners)
  })
}

fn Explorer.finish_round(edit self, count: Size) {
  @look_up(count, is_adding: true)
  for part in @batches[..count] {
    part.report(@lineage.broods.size, edit @first_win, edit @collisions)
    @lineage.extend(part.broods())
  }
}

// Each shard looks up the swings that it was sent, and then each batch collects its answers.
fn Explorer.look_up(edit self, count: Size, is_adding: Bool) {
  for_each(edit @shards, count > 1, (i, edit shard) => {
    for from, part in @batches[..count] {
      sent = part.outbox(i)
      shard.is_new[from].grow_to(sent.size, false)
      edit is_new = shard.is_new[from][..sent.size]
      if is_adding {
        shard.swings.add_all(sent, edit is_new)
      } else {
        shard.swings.find_all(sent, edit is_new)
      }
    }
  })

  for_each(edit @batches[..count], count > 1, (from, edit part) => {
    for i, shard in @shards { part.settle(i, shard.is_new[from]) }
    part.finish()
  })
}

// What there is to know about all the listings, including those that are waiting.
pub data Survey {
  first_win: Size?,
  // The listings whose positions were listed before, in order.
  repeats: List<Size>,
}

// This looks at the waiting listings as a round would, but adds nothing.
pub fn Explorer.survey(edit self) -> Survey {
  var first_win = @first_win, collisions = copy @collisions
  var start = @expanded, listing = @lineage.broods.size
  while start.broods < @lineage.broods.size {
    (marks, count) = @divide(start, @lineage.broods.size)
    @list_and_cross(marks[..count + 1], only_corners: true)
    @look_up(count, is_adding: false)
    for part in @batches[..count] {
      part.report(listing, edit first_win, edit collisions)
      listing += part.broods().size
    }

    start = marks[count]
  }

  Survey { first_win, repeats: repeats_among(collisions) }
}

fn repeats_among(collisions: [Collision]) -> List<Size> {
  keys = collisions.map(it => Key { first: it.position.small, second: it.position.large })
  var seen = KeySet.new(keys.size)
  var is_new = List.filled(keys.size, false)
  var repeats: List<Size> = [1]
  seen.add_all(keys, edit is_new)
  for i, collision in collisions {
    if not is_new[i] { repeats.push(collision.listing) }
  }

  repeats
}

inline fn for_each<T>(edit items: [T], uses_cores: Bool, work: pure fn(Int, edit T)) {
  if uses_cores {
    items.parallel_each(work)
  } else {
    for i, edit item in items { work(i, edit item) }
  }
}
