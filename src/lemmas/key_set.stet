// Why a KeySet is exact, although it goes by tags and then takes back its mistakes.
part of key_set

// First, the table. These give a key's place and tag in a table of this many entries.

spec fn mask_for(size: Int) -> u32 {
  opaque

  claim result & (result +% 1) == 0
  claim if 0 <= size < 1 << 32 { size / bucket_size * max_load <= result }

  most = size / bucket_size * max_load
  if 0 <= most < 1 << 32 { u32((1 << most.bit_width()) - 1) } else { 0 }
}

spec fn scaled_hash(size: Int, key: Key) -> u64 {
  if 0 <= size < 1 << 32 { u64(hash(key)) * u64(size / bucket_size) } else { 0 }
}

spec fn home_of(size: Int, key: Key) -> Int {
  opaque

  claim result >= 0 and result % bucket_size == 0

  (scaled_hash(size, key) >> 32) * bucket_size
}

spec fn tag_of(size: Int, key: Key) -> u32 {
  opaque

  claim result & mask_for(size) == 0

  max(u32.wrap(scaled_hash(size, key)) & ~mask_for(size), mask_for(size) +% 1)
}

spec fn Probes.is_for(self, size: Int, index: Int, key: Key) -> Bool {
  0 <= index < batch_size
    and size < 1 << 32
    and tag_of(size, key) != 0
    and @homes[index] == home_of(size, key)
    and @tags[index] == tag_of(size, key)
}

spec fn Probes.are_for(self, size: Int, keys: [Key]) -> Bool {
  every i in 0..keys.size { @is_for(size, i, keys[i]) }
}

spec fn number_at(entries: [Entry], at: Int) -> Int {
  if 0 <= at < entries.size { entries[at] & mask_for(entries.size) } else { 0 }
}

// Says whether a probe from `home` passes this place before it gets to `end`.
spec fn is_passed(home: Int, at: Int, end: Int) -> Bool {
  if home <= end { home <= at < end } else { at >= home or at < end }
}

// This entry is for a key, and a probe for that key only passes the entries of earlier ones.
spec fn is_in_place(entries: [Entry], keys: [Key], at: Int) -> Bool {
  number = number_at(entries, at)
  1 <= number <= keys.size
    and entries[at] & ~mask_for(entries.size) == tag_of(entries.size, keys[number - 1])
    and tag_of(entries.size, keys[number - 1]) != 0
    and every other in 0..entries.size {
      not is_passed(home_of(entries.size, keys[number - 1]), other, at)
        or 1 <= number_at(entries, other) < number
    }
}

// Every entry is in place, and every key has one.
spec fn is_filed(entries: [Entry], keys: [Key]) -> Bool {
  opaque
  (every at in 0..entries.size { entries[at] == 0 or is_in_place(entries, keys, at) })
    and every i in 0..keys.size { is_listed(entries, i + 1) }
}

spec fn is_listed(entries: [Entry], number: Int) -> Bool {
  any at in 0..entries.size { number_at(entries, at) == number }
}

spec fn is_taken_up_to(entries: [Entry], home: Int, end: Int) -> Bool {
  every at in 0..entries.size { not is_passed(home, at, end) or entries[at] != 0 }
}

// A probe for this key has passed only other keys' entries.
spec fn is_missed_up_to(entries: [Entry], keys: [Key], key: Key, end: Int) -> Bool {
  every at in 0..entries.size {
    not is_passed(home_of(entries.size, key), at, end)
      or (entries[at] != 0 and keys.get(number_at(entries, at) - 1) != key)
  }
}

spec fn are_in_order(entries: [Entry]) -> Bool {
  every at in 0..entries.size {
    entries[at] == 0 or every other in at - at % bucket_size..at { entries[other] != 0 }
  }
}

spec fn is_candidate(entry: Entry, tag: u32, numbers: u32) -> Bool {
  min(entry, entry ^ tag) <= numbers
}

proof fn entries_unpack(tag: u32, number: u32, numbers: u32) {
  require numbers & (numbers +% 1) == 0, tag & numbers == 0, number <= numbers
  claim (tag | number) & numbers == number and (tag | number) & ~numbers == tag by bits
}

proof fn buckets_fill_in_order(entries: [Entry], keys: [Key]) {
  require is_filed(entries, keys)
  claim are_in_order(entries)
}

proof fn key_is_filed(table: [Entry], keys: [Key], key: Key, at: Int, after: [Entry], more: [Key]) {
  require is_filed(table, keys), 0 <= at < table.size < 1 << 32, table[at] == 0
  require is_taken_up_to(table, home_of(table.size, key), at), tag_of(table.size, key) != 0
  require keys.size < table.size / bucket_size * max_load, more == keys + [key]
  require after == table.with_item_at(at, tag_of(table.size, key) | u32(more.size))
  claim is_filed(after, more)

  entries_unpack(tag_of(table.size, key), u32(more.size), mask_for(table.size))
  prove number_at(after, at) == more.size and number_at(table, at) == 0
  prove every other in 0..table.size {
    other == at or number_at(after, other) == number_at(table, other)
  }

  prove is_in_place(after, more, at)
  prove every i in 0..more.size { is_listed(after, i + 1) }
}

proof fn entry_is_probed(entries: [Entry], keys: [Key], key: Key, at: Int) {
  require is_filed(entries, keys), 0 <= at < entries.size

  spec number = number_at(entries, at)
  claim entries[at] == 0 or (1 <= number <= keys.size and entries[at] > mask_for(entries.size))
  claim if entries[at] != 0 and keys.get(number - 1) == key {
    entries[at] ^ tag_of(entries.size, key) <= mask_for(entries.size)
  }

  // A key's own entry would come before any empty one.
  claim if entries[at] == 0 and is_missed_up_to(entries, keys, key, at) { not keys.has(key) }
}

// No key's probe passes a later key's entry, so the last keys can be dropped.
proof fn later_keys_can_go(table: [Entry], keys: [Key], after: [Entry], kept: [Key]) {
  require is_filed(table, keys), kept.is_prefix_of(keys), after.size == table.size
  require every at in 0..table.size {
    after[at] == if number_at(table, at) > kept.size { 0 } else { table[at] }
  }

  claim is_filed(after, kept)

  prove every at in 0..table.size { after[at] == 0 or is_in_place(after, kept, at) }
}

// Next, the answers to a batch. A key is new if it isn't known, and didn't come earlier.

spec fn is_first(known: [Key], keys: [Key], i: Int) -> Bool {
  0 <= i < keys.size and not (known.has(keys[i]) or keys[..i].has(keys[i]))
}

// The keys before `done` have been added, and each that was new has met an empty entry.
spec fn is_added(known: [Key], keys: [Key], met: [Entry], done: Int, stored: [Key]) -> Bool {
  0 <= done <= keys.size <= met.size
    and stored == with_all(known, keys[..done])
    and every i in 0..done { (met[i] == 0) == is_first(known, keys, i) }
}

pub proof fn adding_in_parts(known: [Key], some_keys: [Key], more: [Key]) {
  claim with_all(with_all(known, some_keys), more) == with_all(known, some_keys + more)

  if more.size > 0 { adding_in_parts(known, some_keys, more[..more.size - 1]) }
}

proof fn batches_add_up(known: [Key], keys: [Key], first: Int, batch: [Key]) {
  require 0 <= first, first + batch.size <= keys.size, batch == keys[first..first + batch.size]

  spec before = with_all(known, keys[..first])
  claim with_all(before, batch) == with_all(known, keys[..first + batch.size])
  claim every i in first..first + batch.size {
    is_first(before, batch, i - first) == is_first(known, keys, i)
  }
}

proof fn answers_stay(
  known: [Key],
  keys: [Key],
  met: [Entry],
  now: [Entry],
  done: Int,
  set: [Key],
) {
  require is_added(known, keys, met, done, set), now.size == met.size
  require every i in 0..done { now[i] == met[i] }
  claim is_added(known, keys, now, done, set)
}

// Last, a run of `add_by_tags`, over the keys from `first` up to `stop`.
spec data Trial { keys: List<Key>, met: List<Entry>, sizes: List<Int>, first: Int, stop: Int }

// A key that met an empty entry was really new, and was stored. Any other met an earlier key's.
spec fn Trial.led_to(self, stored: [Key], size: Int, numbers: u32) -> Bool {
  opaque
  0 <= @first <= @stop <= @keys.size <= @met.size
    and @sizes.size == @stop + 1
    and @sizes[@first] == size
    and @sizes[@stop] == stored.size
    and every i in @first..@stop { @step_led_to(i, stored, numbers) }
}

spec fn Trial.step_led_to(self, i: Int, stored: [Key], numbers: u32) -> Bool {
  0 <= i < min(@keys.size, @met.size)
    and i + 1 < @sizes.size
    and 0 <= @sizes[i]
    and @sizes[i + 1] <= stored.size
    and @sizes[i + 1] == @sizes[i] + Int(@met[i] == 0)
    and if @met[i] == 0 {
      stored[@sizes[i]] == @keys[i] and not stored[..@sizes[i]].has(@keys[i])
    } else {
      1 <= @met[i] & numbers <= @sizes[i]
    }
}

// The keys after the first `size` have their entries in their home buckets.
spec fn are_at_home(entries: [Entry], keys: [Key], size: Int) -> Bool {
  opaque
  every at in 0..entries.size {
    number = number_at(entries, at)
    number <= size
      or (1 <= number <= keys.size and is_in_bucket(at, home_of(entries.size, keys[number - 1])))
  }
}

spec fn is_in_bucket(at: Int, home: Int) -> Bool { home <= at < home + bucket_size }

spec fn is_in_buckets(at: Int, homes: [u32]) -> Bool {
  any home in homes { is_in_bucket(at, home) }
}

spec fn are_in_buckets(entries: [Entry], size: Int, homes: [u32]) -> Bool {
  every at in 0..entries.size { number_at(entries, at) <= size or is_in_buckets(at, homes) }
}

// What a step of `add_by_tags` does to the table.
proof fn candidate_is_used(
  table: [Entry],
  known: [Key],
  key: Key,
  at: Int,
  size: Int,
  after: [Entry],
  stored: [Key],
) {
  spec (home, tag) = (home_of(table.size, key), tag_of(table.size, key))

  require is_filed(table, known), are_at_home(table, known, size), 0 <= size, tag != 0
  require at < table.size < 1 << 32, known.size < table.size / bucket_size * max_load
  require is_in_bucket(at, home)
  require every other in home..at { not is_candidate(table[other], tag, mask_for(table.size)) }
  require stored == if table[at] == 0 { known + [key] } else { known }
  require after
    == if table[at] == 0 { table.with_item_at(at, tag | u32(stored.size)) } else { table }

  claim is_filed(after, stored) and are_at_home(after, stored, size)
  claim if table[at] == 0 { not known.has(key) } else { 1 <= number_at(table, at) <= known.size }

  entry_is_probed(table, known, key, at)
  if table[at] == 0 {
    prove every other in home..at {
      table[other] != 0 and known.get(number_at(table, other) - 1) != key
    } by {
      entry_is_probed(table, known, key, other)
    }

    key_is_filed(table, known, key, at, after, stored)
    entries_unpack(tag, u32(stored.size), mask_for(table.size))
  }
}

// Until a key meets another's entry, going by tags does just what a plain list would.
proof fn right_until_a_mistake(
  trial: Trial,
  known: [Key],
  keys: [Key],
  stored: [Key],
  numbers: u32,
  end: Int,
) {
  require 0 <= trial.first <= end <= trial.stop, trial.keys.is_prefix_of(keys)
  require trial.stop <= trial.keys.size, keys.size <= trial.met.size

  spec before = with_all(known, keys[..trial.first])

  require before.is_prefix_of(stored), trial.led_to(stored, before.size, numbers)
  require is_added(known, keys, trial.met, trial.first, before)
  require every i in trial.first..end {
    trial.met[i] == 0 or stored.get((trial.met[i] & numbers) - 1) == keys[i]
  }

  decreases end

  claim end < trial.sizes.size and before.size <= trial.sizes[end] <= stored.size
  claim trial.sizes[end] <= before.size + end - trial.first
  claim if end == trial.stop { trial.sizes[end] == stored.size }
  claim is_added(known, keys, trial.met, end, stored[..trial.sizes[end]])

  if end > trial.first {
    right_until_a_mistake(trial, known, keys, stored, numbers, end - 1)
  }
}

// The keys that were stored from `from` on came from there on, and so did their home buckets.
proof fn later_keys_are_at_home(
  trial: Trial,
  entries: [Entry],
  stored: [Key],
  probes: Probes,
  from: Int,
) {
  require 0 <= trial.first <= from <= trial.stop < trial.sizes.size, trial.stop <= trial.keys.size
  require trial.keys.size <= batch_size, trial.met.size == batch_size

  spec size = trial.sizes[trial.first]

  require trial.led_to(stored, size, mask_for(entries.size)), are_at_home(entries, stored, size)
  require probes.are_for(entries.size, trial.keys), size <= trial.sizes[from]

  claim trial.sizes[from] == stored.size - trial.met[from..trial.stop].count(entry => entry == 0)
  claim are_in_buckets(entries, trial.sizes[from], probes.homes[from..trial.stop])

  later_keys_were_tried(trial, stored, size, mask_for(entries.size), from)
}

proof fn later_keys_were_tried(trial: Trial, stored: [Key], size: Int, numbers: u32, from: Int) {
  require trial.led_to(stored, size, numbers), 0 <= trial.first <= from <= trial.stop
  require trial.stop < trial.sizes.size, trial.stop <= trial.keys.size <= trial.met.size
  decreases trial.stop - from
  claim trial.sizes[from] == stored.size - trial.met[from..trial.stop].count(entry => entry == 0)
  claim every n in max(trial.sizes[from], 0)..stored.size {
    any i in from..trial.stop { trial.keys[i] == stored[n] }
  }

  if from < trial.stop {
    later_keys_were_tried(trial, stored, size, numbers, from + 1)
  }
}
