// What an Explorer holds, in terms of the search that goes one listing at a time.
part of explorer

// Between rounds, it has just what that search would after as many listings.
pub spec fn Explorer.is_right(self) -> Bool {
  @has_found(@lineage.broods.size)
    and @expanded.is_in(@level)
    and @expanded.broods <= @lineage.broods.size
    and listed_after(@level, @expanded.broods) == @lineage.broods.size
}

spec fn Explorer.has_found(self, expanded: Int) -> Bool {
  @axes.tray == @level.tray
    and @axes.cups == @level.cups
    and @lineage.is_of(@level)
    and are_filled(@shards, @level, expanded)
    and is_first_win(@level, 0, expanded, @first_win)
}

spec fn are_filled(shards: [Shard; shard_count], level: Level, expanded: Int) -> Bool {
  every i in 0..shard_count { shards[i].swings.keys() == swings_in(level, i, expanded) }
}

spec fn Shard.has_answers(self, index: Int, runs: [Run]) -> Bool {
  runs.size <= batch_count and every i in 0..runs.size { runs[i].has_answers(index, @is_new[i]) }
}

spec fn Mark.is_in(self, level: Level) -> Bool {
  every shard in 0..shard_count { @swings[shard] == swings_in(level, shard, @broods).size }
}

spec fn are_in_order(level: Level, marks: [Mark], end: Int) -> Bool {
  (every mark in marks { mark.is_in(level) and mark.broods <= end })
    and every i in 1..marks.size { marks[i - 1].broods <= marks[i].broods }
}

spec fn between(level: Level, marks: [Mark], i: Int) -> Run {
  Run { level, first: marks.get(i)?.broods else 0, end: marks.get(i + 1)?.broods else 0 }
}

// Each run starts where the one before it ends, and together they make the whole.
spec fn are_joined(runs: [Run], whole: Run) -> Bool {
  runs.size > 0 and runs[0].first == whole.first and every i in 0..runs.size {
    runs[i].level == whole.level and runs[i].end == (runs.get(i + 1)?.first else whole.end)
  }
}

// The runs make a round of listings that the search really has.
spec fn is_next(runs: [Run], round: Run) -> Bool {
  are_joined(runs, round) and every run in runs {
    0 <= run.first <= run.end
      and every listing in 0..run.end { listings.is_listing(round.level, listing) }
  }
}

spec fn is_crossed(part: Batch, run: Run, is_adding: Bool) -> Bool {
  part.has_wins(run) and (not is_adding or (part.is_sent(run) and part.is_settled(run, 0)))
}

spec fn is_answered(part: Batch, run: Run, is_adding: Bool) -> Bool {
  part.has_wins(run) and (not is_adding or part.is_settled(run, shard_count))
}
