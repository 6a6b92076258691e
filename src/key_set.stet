// An exact set of 128-bit keys, which are added many at a time and kept in the order they came.
part lemmas/key_set

import masks
import cpu/simd512
import ./pages
import ./sift { Sift }

pub data Key { first: u64, second: u64 }

pub const blank_key = Key { first: 0, second: 0 }

// The table's entries come in buckets, which are a cache line each and fill from their start. A key
// whose home bucket is full goes in the next one. An entry is 0 if it's empty. Otherwise its low
// bits are a key's number, counting from 1, and the rest are a tag from that key's hash,
// which is never 0.
type Entry = u32

const bucket_size = 16

// How many keys a bucket is meant to have on average, and how many make the table grow.
const usual_load = 9
const max_load = 12

const batch_size = 256

// A large table isn't in the cache, so each bucket is fetched this many keys before it's needed.
const lead = 24

// For each key of a batch: where its home bucket starts, its tag, and the entry that it met there.
type Probes {
  homes: [u32; batch_size + lead] = [0; batch_size + lead],
  tags: [u32; batch_size] = [0; batch_size],
  met: [Entry; batch_size] = [0; batch_size],
  // How many keys were stored when `add_by_tags` came to it.
  sizes: ProofOnly<List<Size>> = proof_only([]),
}

pub type KeySet {
  // The keys are at the start of this, and the rest is room for the next batch.
  stored: List<Key> = [],
  size: Size = 0,
  entries: List<Entry> = [],
  probes: Probes = Probes {},
  // The most keys that it's likely to get. It only decides how the table grows.
  expected: Size,
}
  claim @size <= @stored.size and is_filed(@entries, @stored[..@size])

pub fn KeySet.new(expected: Size) -> KeySet {
  claim result.keys().is_empty()

  KeySet { expected }
}

// What adding keys to a plain list would leave, one at a time and leaving out those that it has.
pub spec fn with_all(known: [Key], keys: [Key]) -> [Key] {
  claim every key: Key { result.has(key) == (known.has(key) or keys.has(key)) }

  last = keys.last() else return known
  before = with_all(known, keys[..keys.size - 1])
  if before.has(last) { before } else { before + [last] }
}

pub inline fn KeySet.keys(self) -> [Key] { @stored[..@size] }

// Adds the keys in order, and says which were new.
pub simd fn KeySet.add_all(edit self, keys: [Key], edit is_new: [Bool]) {
  require is_new.size == keys.size
  spec known = old @stored[..@size]
  claim @keys() == with_all(known, keys)

  // No new key is taken for a known one, and no known key for a new one.
  claim every i in 0..keys.size {
    is_new[i] == not (known.has(keys[i]) or keys[..i].has(keys[i]))
  }

  simd512.enable()

  if @size + keys.size > max_keys(@entries) { @grow(@size + keys.size) }
  @stored.grow_to(@size + keys.size, blank_key)
  for first in 0..keys.size by batch_size {
    batch = keys[first..].first_items(batch_size)
    @add_batch(batch)
    proof batches_add_up(known, keys, first, batch)
    for i, edit answer in is_new[first..first + batch.size] { answer = @probes.met[i] == 0 }
  }
}

// This takes a matching tag to mean that a key is known, and only then checks, by which time the
// other key has reached the cache. About one key in a thousand turns out to need more care.
inline fn KeySet.add_batch(edit self, keys: [Key]) {
  require keys.size <= batch_size
  proved require @size + keys.size <= max_keys(@entries)
  spec known = old @stored[..@size]
  claim @entries.size == old @entries.size and @size <= old @size + keys.size
  claim is_added(known, keys, @probes.met, keys.size, @stored[..@size])

  @probes.locate(@entries, keys)

  // A larger table has shorter tags and so more mistakes, each of which wastes the rest of its run.
  run = max((1 << number_mask(@entries).leading_zeros()) / 64, 4)
  var first: Size = 0
  while first < keys.size {
    invariant first <= keys.size and @size <= known.size + first

    // The keys before `first` have their right answers, and no later one is stored.
    invariant is_added(known, keys, @probes.met, first, @stored[..@size])

    part = keys.first_items(first + run)
    spec (start, before, met_before) = (first, @stored[..@size], @probes.met)
    (stop, size) = add_by_tags(edit @entries, edit @stored, @size, part, first, edit @probes)
    @size = size
    first = @first_mistake(keys[..stop], first)
    spec trial = Trial { keys: part, met: @probes.met, sizes: @probes.sizes, first: start, stop }
    proof {
      answers_stay(known, keys, met_before, @probes.met, start, before)
      right_until_a_mistake(trial, known, keys, @stored[..@size], mask_for(@entries.size), first)
    }

    if first < part.size {
      proof later_keys_are_at_home(trial, @entries, @stored[..@size], @probes, first)
      @take_back(first, stop)
      @add_carefully(keys[first], first)
      first += 1
    }
  }
}

// Adds keys from `first` on, unless their tag is there, until it comes to a full bucket. Returns
// where it stopped, and how many keys are now stored. There's no branch on whether a key is new.
simd fn add_by_tags(
  edit entries: [Entry],
  edit stored: [Key],
  size: Size,
  keys: [Key],
  first: Size,
  edit probes: Probes,
) -> (Size, Size) {
  require keys.size <= batch_size, size + keys.size - first <= stored.size, stored.size < 1 << 32
  proved require first <= keys.size and size + keys.size - first <= max_keys(entries)
  proved require is_filed(entries, stored[..size]) and probes.are_for(entries.size, keys)
  claim first <= result.0 <= keys.size and size <= result.1 <= size + result.0 - first
  claim stored[..size] == (old stored)[..size] and is_filed(entries, stored[..result.1])
  claim probes.homes == old probes.homes and probes.tags == old probes.tags
  claim every i in 0..first { probes.met[i] == (old probes.met)[i] }
  claim Trial { keys, met: probes.met, sizes: probes.sizes, first, stop: result.0 }.led_to(
    stored[..result.1],
    size,
    mask_for(entries.size),
  )
  claim are_at_home(entries, stored[..result.1], size)

  simd512.enable()

  numbers = number_mask(entries)
  var count = size
  probes.sizes = proof_only(range_list(0, first + 1).map(_ => size))
  for i in first..keys.size {
    // This is why the next number fits. A guard on it would make a branch of `met == 0`.
    invariant size <= count <= size + i - first
    invariant Trial { keys, met: probes.met, sizes: probes.sizes, first, stop: i }.led_to(
      stored[..count],
      size,
      numbers,
    )

    spec (table, known) = (entries[..], stored[..count])
    entries.prefetch(probes.homes[i + lead])
    stored[count] = keys[i]
    prove stored[..count] == known
    at = first_candidate(entries, probes.homes[i], probes.tags[i], numbers) else return (i, count)
    met = entries[at]
    probes.met[i] = met
    entry = if met == 0 { probes.tags[i] | u32(count + 1) } else { met }
    entries[at] = entry
    stored.prefetch(Int(entry & numbers) - 1)
    count += Int(met == 0)
    probes.sizes = proof_only(probes.sizes + [count])
    proof candidate_is_used(table, known, keys[i], at, size, entries, stored[..count])
  }

  (keys.size, count)
}

// Returns the first entry in a bucket that's empty or has this tag.
inline fn first_candidate(entries: [Entry], home: u32, tag: u32, numbers: u32) -> Size? {
  claim if result is some(at) {
    home <= at < home + bucket_size
      and at < entries.size
      and is_candidate(entries[at], tag, numbers)
      and every other in home..at { not is_candidate(entries[other], tag, numbers) }
  }

  bucket = entries[home..Int(home) + bucket_size]
  slots = masks.bitmask_x16(k => min(bucket[k], bucket[k] ^ tag) <= numbers)
  if slots == 0 { none } else { Int(home) + slots.trailing_zeros() }
}

// Returns the index of the first key that met another key's entry, or else the number of keys.
simd fn KeySet.first_mistake(self, keys: [Key], first: Size) -> Size {
  claim first <= result <= keys.size
  claim every i in first..result {
    @probes.met[i] == 0 or @stored.get((@probes.met[i] & mask_for(@entries.size)) - 1) == keys[i]
  }

  simd512.enable()
  (numbers, stored, met) = (number_mask(@entries), @stored[..], @probes.met[first..keys.size])
  var mistake = keys.size
  var sift = Sift.new()
  while sift.next(met, entry => entry != 0) is some(i) {
    invariant every j in first..min(mistake, first + sift.done) {
      @probes.met[j] == 0 or @stored.get((@probes.met[j] & numbers) - 1) == keys[j]
    }

    other = stored[Int(met[i] & numbers) - 1]
    if other != keys[first + i] { mistake = min(mistake, first + i) }
  }

  mistake
}

// Removes what this part of the batch added, so that the keys can still be stored in order.
inline fn KeySet.take_back(edit self, first: Size, end: Size) {
  proved require first <= end <= batch_size
  spec left = old @size - (old @probes.met)[first..end].count(entry => entry == 0)
  proved require are_in_buckets(@entries, left, @probes.homes[first..end])
  claim @size == left and @stored == old @stored and @probes == old @probes
  claim @entries.size == old @entries.size

  size = @size - @probes.met[first..end].count(entry => entry == 0)
  keep_first(edit @entries, u32(size), @probes.homes[first..end])
  proof later_keys_can_go(old @entries, @stored[..@size], @entries, @stored[..size])
  @size = size
}

// Removes the entries of all but this many keys, given the buckets that those are in.
inline fn keep_first(edit entries: [Entry], kept: u32, homes: [u32]) {
  proved require are_in_buckets(entries, kept, homes)
  claim every at in 0..entries.size {
    entries[at] == if_kept((old entries)[at], mask_for(entries.size), kept)
  }

  numbers = number_mask(entries)
  for done, home in homes {
    invariant every at in 0..entries.size {
      entries[at] == if_kept((old entries)[at], numbers, kept)
        or (entries[at] == (old entries)[at] and not is_in_buckets(at, homes[..done]))
    }

    keep_in_bucket(edit entries[home..Int(home) + bucket_size], numbers, kept)
  }
}

inline fn keep_in_bucket(edit bucket: [Entry], numbers: u32, kept: u32) {
  require bucket.size == bucket_size
  claim every k in 0..bucket_size { bucket[k] == if_kept((old bucket)[k], numbers, kept) }

  for k in 0..bucket_size { bucket[k] = if_kept(bucket[k], numbers, kept) }
}

inline fn if_kept(entry: Entry, numbers: u32, kept: u32) -> Entry {
  if entry & numbers > kept { 0 } else { entry }
}

fn KeySet.add_carefully(edit self, key: Key, index: Size) {
  proved require @probes.is_for(@entries.size, index, key) and @size < max_keys(@entries)
  spec known = old @stored[..@size]
  claim @stored[..@size] == if known.has(key) { known } else { known + [key] }
  claim (@probes.met[index] == 0) == not known.has(key)
  claim every i in 0..index { @probes.met[i] == (old @probes.met)[i] }
  claim @probes.homes == old @probes.homes and @probes.tags == old @probes.tags
  claim @entries.size == old @entries.size

  at = @search(key, index)
  @probes.met[index] = @entries[at]
  if @entries[at] == 0 {
    @stored[@size] = key
    @size += 1
    @entries[at] = @probes.tags[index] | u32(@size)
    proof key_is_filed(old @entries, known, key, at, @entries, @stored[..@size])
  }
}

// Returns where the entry is for this key of the batch, or else the empty one where it belongs.
fn KeySet.search(self, key: Key, index: Size) -> Size {
  proved require @probes.is_for(@entries.size, index, key)
  claim result < @entries.size and (@entries[result] != 0) == @keys().has(key)
  claim is_taken_up_to(@entries, home_of(@entries.size, key), result)

  (numbers, tag) = (number_mask(@entries), @probes.tags[index])
  var at: Size = @probes.homes[index]
  loop {
    invariant is_missed_up_to(@entries, @stored[..@size], key, at)

    entry = @entries[at]
    proof entry_is_probed(@entries, @stored[..@size], key, at)
    if entry == 0 or (entry ^ tag <= numbers and @stored[Int(entry & numbers) - 1] == key) {
      return at
    }

    at = if at + 1 == @entries.size { 0 } else { at + 1 }
  }
}

// Says which of the keys aren't in the set. It's quick for those.
pub simd fn KeySet.find_all(edit self, keys: [Key], edit is_new: [Bool]) {
  require is_new.size == keys.size
  claim @keys() == old @keys()

  simd512.enable()

  is_new.fill(true)
  if @size == 0 { return }
  numbers = number_mask(@entries)
  for first in 0..keys.size by batch_size {
    batch = keys[first..].first_items(batch_size)
    @probes.locate(@entries, batch)
    for i, key in batch {
      @entries.prefetch(@probes.homes[i + lead])
      candidate = first_candidate(@entries, @probes.homes[i], @probes.tags[i], numbers)
      if candidate is some(at) and @entries[at] == 0 { continue }
      is_new[first + i] = @entries[@search(key, i)] == 0
    }
  }
}

// A small table grows 16 times over, since each growth files every key again.
simd fn KeySet.grow(edit self, needed: Size) {
  claim @size == old @size and @stored == old @stored and needed <= max_keys(@entries)
  proved require @size <= needed

  simd512.enable()
  var capacity = max(@entries.size / bucket_size * usual_load, 10)
  while capacity < needed {
    (factor, slack) = if capacity < 100_000 { (16, 4) } else { (2, 2) }
    larger = capacity * factor
    capacity = if capacity < @expected < larger * slack { @expected } else { larger }
  }

  @entries = []  // This frees the old table first.
  @entries = pages.zeros(capacity.ceil_div(usual_load) * bucket_size)
  pages.make_room(edit @stored, max_keys(@entries), item_bytes: 16)
  file_all(edit @entries, @stored[..@size], edit @probes)
}

inline fn file_all(edit entries: [Entry], keys: [Key], edit probes: Probes) {
  proved require keys.size <= max_keys(entries) and every entry in entries { entry == 0 }
  claim is_filed(entries, keys)

  for first in 0..keys.size by batch_size {
    batch = keys[first..].first_items(batch_size)
    probes.locate(entries, batch)
    for i in 0..batch.size {
      entries.prefetch(probes.homes[i + lead])
      spec (table, known) = (entries[..], keys[..first + i])
      proof buckets_fill_in_order(entries, known)
      at = first_gap(entries, probes.homes[i])
      entries[at] = probes.tags[i] | u32(first + i + 1)
      proof key_is_filed(table, known, batch[i], at, entries, keys[..first + i + 1])
    }
  }
}

// Returns the first empty entry, from the start of this bucket on.
inline fn first_gap(entries: [Entry], home: Size) -> Size {
  proved require home % bucket_size == 0 and are_in_order(entries)
  claim result < entries.size and entries[result] == 0 and is_taken_up_to(entries, home, result)

  var start = home
  while entries[start + bucket_size - 1] != 0 {
    invariant start % bucket_size == 0 and is_taken_up_to(entries, home, start)

    start = (start + bucket_size) % entries.size
  }

  bucket = entries[start..start + bucket_size]
  gaps = masks.bitmask_x16(k => bucket[k] == 0)
  start + gaps.trailing_zeros()
}

inline fn max_keys(entries: [Entry]) -> Size { entries.size / bucket_size * max_load }

// The bits of an entry that are a key's number.
inline fn number_mask(entries: [Entry]) -> u32 {
  claim result == mask_for(entries.size)

  u32((1 << max_keys(entries).bit_width()) - 1)
}

// A hash is a fraction of the table's size. The whole part is the bucket, and the rest is the tag.
inline fn Probes.locate(edit self, entries: [Entry], batch: [Key]) {
  require batch.size <= batch_size, entries.size < 1 << 32
  claim @are_for(entries.size, batch)

  (buckets, numbers) = (u32(entries.size / bucket_size), number_mask(entries))
  least_tag = numbers + 1
  for i, key in batch {
    invariant every j in 0..i { @is_for(entries.size, j, batch[j]) }

    scaled = u64(hash(key)) * u64(buckets)
    @homes[i] = u32((scaled >> 32) * bucket_size)
    @tags[i] = max(u32.wrap(scaled) & ~numbers, least_tag)
  }

  for home in @homes[..min(lead, batch.size)] { entries.prefetch(home) }
}

inline fn hash(key: Key) -> u32 {
  mixed = key.first *% 0x9e37_79b9_7f4a_7c15
  u32((((mixed ^ (mixed >> 32)) +% key.second) *% 0xd6e8_feb8_6659_fd93) >> 32)
}
