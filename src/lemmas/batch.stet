// What a batch holds at each stage of a round, given the run of listings that it's for.
part of batch

// It has the swings that its parents added to the first few shards.
pub spec fn Batch.has_swings(self, parents: Run, shards: Int) -> Bool {
  0 <= shards <= shard_count and every shard in 0..shards {
    added = parents.added_to(shard)
    @starts[shard + 1] == @starts[shard] + added.size
      and @starts[shard + 1] <= @starts[shards] <= @mail.size
      and every i in 0..added.size { @mail[@starts[shard] + i] == added[i] }
  }
}

pub spec fn Batch.has_ends(self, run: Run) -> Bool {
  @size <= @ends.size and run.has_ends(@ends[..@size])
}

pub spec fn Batch.has_wins(self, run: Run) -> Bool {
  run.has_size(@size) and match @first_win {
    none => is_first_win(run.level, run.first, run.end, none)
    some(at) => is_first_win(run.level, run.first, run.end, run.first + at)
  }
}

// Each shard's outbox has the swings that are meant for it, in order.
pub spec fn Batch.is_sent(self, run: Run) -> Bool {
  opaque
  has_room(run, @starts, @mail.size) and every shard in 0..shard_count {
    is_posted(run, @starts, @mail, @sources, shard, run.senders_to(shard).size)
  }
}

// The listings that sent to the first few shards have their broods, and the rest their outcomes.
pub spec fn Batch.is_settled(self, run: Run, shards: Int) -> Bool {
  run.has_size(@size) and @size <= @broods.size and every i in 0..@size {
    listing = run.first + i
    is_answered = swing.shard_of(swing_of(run.level, listing)) < shards
    @broods[i]
      == if is_answered { brood_of(run.level, listing) } else { outcome_at(run.level, listing) }
  }
}

pub proof fn outboxes_are_right(batch: Batch, run: Run, shard: Size) {
  require batch.is_sent(run), shard < shard_count
  claim are_swings(run.level, run.senders_to(shard), batch.outbox(shard))
}

spec fn Cursors.at(self, shard: Int) -> Int {
  if 0 <= shard < shard_count { (@packed >> (16 * shard)) & 0xffff } else { 0 }
}

// First, listing the parents' children.

spec fn added_count(parents: Run, shard: Int) -> Int {
  swings_in(parents.level, shard, parents.end).size
    - swings_in(parents.level, shard, parents.first).size
}

spec fn Cursors.are_past(self, starts: Starts, parents: Run) -> Bool {
  every shard in 0..shard_count { @at(shard) == starts[shard] + added_count(parents, shard) }
}

spec fn are_mailed(parents: Run, starts: Starts, mail: [Key]) -> Bool {
  opaque
  every shard in 0..shard_count {
    added = parents.added_to(shard)
    starts[shard] + added.size <= mail.size
      and every i in 0..added.size { mail[starts[shard] + i] == added[i] }
  }
}

proof fn next_swing_is_mailed(parents: Run, starts: Starts, mail: [Key], i: Int) {
  spec level = parents.level
  spec parent = parents.first + i
  spec own = shard_in(brood_of(level, parent))

  require are_mailed(parents, starts, mail), 0 <= parents.first <= parent < parents.end
  require brood_of(level, parent) != 0

  claim own < shard_count
    and mail.get(starts[own] + added_count(parents.up_to(i), own)) == swing_of(level, parent)
  claim every shard in 0..shard_count {
    added_count(parents.up_to(i + 1), shard)
      == added_count(parents.up_to(i), shard) + Int(shard == own)
  }

  listings.one_expansion(level, parent)
  listings.swing_is_kept(level, own, parent, parents.end)
  listings.swings_only_grow(level, own, parents.first, parent)
}

// Next, sending the swings that the children lead to.

proof fn wins_are_found(run: Run, outcomes: [u8], win: Size?) {
  require run.has_outcomes(outcomes)
  require if win is some(at) { at < outcomes.size and outcomes[at] & win_flag != 0 }
  require every i in 0..(win else outcomes.size) { outcomes[i] & win_flag == 0 }
  claim if win is some(at) {
    is_first_win(run.level, run.first, run.end, run.first + at)
  } else {
    is_first_win(run.level, run.first, run.end, none)
  }
}

spec fn has_room(run: Run, starts: Starts, size: Int) -> Bool {
  starts[shard_count] <= size and every shard in 0..shard_count {
    starts[shard + 1] == starts[shard] + run.senders_to(shard).size
  }
}

// The first few swings for a shard are in its outbox, each with the listing that it's from.
spec fn is_posted(
  run: Run,
  starts: Starts,
  mail: [Key],
  sources: [u16],
  shard: Int,
  count: Int,
) -> Bool {
  from = run.senders_to(shard)
  0 <= shard < shard_count
    and count <= from.size
    and starts[shard] + count <= min(mail.size, sources.size)
    and every at in starts[shard]..starts[shard] + count {
      run.first + sources[at] == from[at - starts[shard]]
        and mail[at] == swing_of(run.level, from[at - starts[shard]])
    }
}

proof fn outcomes_add_up(level: Level, shard: Int, first: Int, outcomes: [u8]) {
  require every i in 0..outcomes.size { outcomes[i] == outcome_at(level, first + i) }
  claim senders(level, shard, first, first + outcomes.size).size
    == outcomes.count(it => adds_to(it, shard))

  if outcomes.size > 0 {
    outcomes_add_up(level, shard, first, outcomes[..outcomes.size - 1])
    swing.outcomes_unpack(level.tray, level.cups, listings.end_of(level, first + outcomes.size - 1))
  }
}

proof fn nobody_has_sent(run: Run) {
  claim every shard in 0..shard_count { run.up_to(0).senders_to(shard).size == 0 }
}

proof fn one_more_sends(run: Run, i: Int) {
  spec own = shard_in(outcome_at(run.level, run.first + i))

  require 0 <= i < run.end - run.first

  claim own < shard_count
  claim run.senders_to(own).get(run.up_to(i).senders_to(own).size) == run.first + i
  claim every shard in 0..shard_count {
    run.up_to(i + 1).senders_to(shard).size
      == run.up_to(i).senders_to(shard).size + Int(shard == own)
  }

  swing.outcomes_unpack(run.level.tray, run.level.cups, listings.end_of(run.level, run.first + i))
  listings.who_sends(run.level, own, run.first, run.end)
}

// Last, settling the shards' answers.

// The only change is that the sources of the known swings, among the first few, have no broods.
spec fn are_cleared(
  before: [Brood],
  after: [Brood],
  sources: [u16],
  is_new: [Bool],
  done: Int,
) -> Bool {
  after.size == before.size and done <= sources.size <= is_new.size and every at in 0..after.size {
    is_known = any i in 0..done { sources[i] == at and not is_new[i] }
    after[at] == if is_known { 0 } else { before[at] }
  }
}

proof fn a_shard_is_settled(before: Batch, after: Batch, run: Run, shard: Size, is_new: [Bool]) {
  require shard < shard_count,
    before.starts[shard] <= before.starts[shard + 1] <= before.sources.size

  spec sources = before.sources[before.starts[shard]..before.starts[shard + 1]]

  require before.is_sent(run), before.is_settled(run, shard), sources.size <= is_new.size
  require are_cleared(before.broods, after.broods, sources, is_new[..sources.size], sources.size)
  require after.size == before.size, after.starts == before.starts
  require after.mail == before.mail, after.sources == before.sources

  claim if run.has_answers(shard, is_new) {
    after.is_sent(run) and after.is_settled(run, shard + 1)
  }

  from = run.senders_to(shard)
  prove sources.size == from.size and every i in 0..from.size { from[i] == run.first + sources[i] }
  listings.who_sends(run.level, shard, run.first, run.end)
}
