// An exact set of 128-bit keys, which are added many at a time and kept in the order they came.
import masks
import cpu/simd512
import ./pages
import ./sift { Sift }

pub data Key { first: u64, second: u64 }

pub const blank_key = Key { first: 0, second: 0 }

// The table's entries come in buckets, which are a cache line each and fill from their start. A key
// whose home bucket is full goes in the next one. An entry is 0 if it's empty. Otherwise its low
// bits are a key's number, counting from 1, and the rest are a tag from that key's hash,
// which is never 0.
type Entry = u32

const bucket_size = 16

// How many keys a bucket is meant to have on average, and how many make the table grow.
const usual_load = 9
const max_load = 12

const batch_size = 256

// A large table isn't in the cache, so each bucket is fetched this many keys before it's needed.
const lead = 24

// For each key of a batch: where its home bucket starts, its tag, and the entry that it met there.
type Probes {
  homes: [u32; batch_size + lead] = [0; batch_size + lead],
  tags: [u32; batch_size] = [0; batch_size],
  met: [Entry; batch_size] = [0; batch_size],
}

pub type KeySet {
  // The keys are at the start of this, and the rest is room for the next batch.
  stored: List<Key> = [],
  size: Size = 0,
  entries: List<Entry> = [],
  probes: Probes = Probes {},
  // The most keys that it's likely to get. It only decides how the table grows.
  expected: Size,
}

pub fn KeySet.new(expected: Size) -> KeySet { KeySet { expected } }

pub inline fn KeySet.keys(self) -> [Key] { @stored[..@size] }

// Adds the keys in order, and says which were new.
pub simd fn KeySet.add_all(edit self, keys: [Key], edit is_new: [Bool]) {
  require is_new.size == keys.size

  simd512.enable()

  if @size + keys.size > max_keys(@entries) { @grow(@size + keys.size) }
  @stored.grow_to(@size + keys.size, blank_key)
  for first in 0..keys.size by batch_size {
    batch = keys[first..].first_items(batch_size)
    @add_batch(batch)
    for i, edit answer in is_new[first..first + batch.size] { answer = @probes.met[i] == 0 }
  }
}

// This takes a matching tag to mean that a key is known, and only then checks, by which time the
// other key has reached the cache. About one key in a thousand turns out to need more care.
inline fn KeySet.add_batch(edit self, keys: [Key]) {
  require keys.size <= batch_size

  @probes.locate(@entries, keys)

  // A larger table has shorter tags and so more mistakes, each of which wastes the rest of its run.
  run = max((1 << number_mask(@entries).leading_zeros()) / 64, 4)
  var first: Size = 0
  while first < keys.size {
    part = keys.first_items(first + run)
    (stop, size) = add_by_tags(edit @entries, edit @stored, @size, part, first, edit @probes)
    @size = size
    first = @first_mistake(keys[..stop], first)
    if first < part.size {
      @take_back(first, stop)
      @add_carefully(keys[first], first)
      first += 1
    }
  }
}

// Adds keys from `first` on, unless their tag is there, until it comes to a full bucket. Returns
// where it stopped, and how many keys are now stored. There's no branch on whether a key is new.
simd fn add_by_tags(
  edit entries: [Entry],
  edit stored: [Key],
  size: Size,
  keys: [Key],
  first: Size,
  edit probes: Probes,
) -> (Size, Size) {
  require keys.size <= batch_size, size + keys.size - first <= stored.size, stored.size < 1 << 32

  simd512.enable()

  numbers = number_mask(entries)
  var count = size
  for i in first..keys.size {
    // This is why the next number fits. A guard on it would make a branch of `met == 0`.
    invariant size <= count <= size + i - first

    entries.prefetch(probes.homes[i + lead])
    stored[count] = keys[i]
    at = first_candidate(entries, probes.homes[i], probes.tags[i], numbers) else return (i, count)
    met = entries[at]
    probes.met[i] = met
    entry = if met == 0 { probes.tags[i] | u32(count + 1) } else { met }
    entries[at] = entry
    stored.prefetch(Int(entry & numbers) - 1)
    count += Int(met == 0)
  }

  (keys.size, count)
}

// Returns the first entry in a bucket that's empty or has this tag.
inline fn first_candidate(entries: [Entry], home: u32, tag: u32, numbers: u32) -> Size? {
  bucket = entries[home..Int(home) + bucket_size]
  slots = masks.bitmask_x16(k => min(bucket[k], bucket[k] ^ tag) <= numbers)
  if slots == 0 { none } else { Int(home) + slots.trailing_zeros() }
}

// Returns the index of the first key that met another key's entry, or else the number of keys.
simd fn KeySet.first_mistake(self, keys: [Key], first: Size) -> Size {
  simd512.enable()
  (numbers, stored, met) = (number_mask(@entries), @stored[..], @probes.met[first..keys.size])
  var mistake = keys.size
  var sift = Sift.new()
  while sift.next(met, entry => entry != 0) is some(i) {
    invariant sift.is_over(met, entry => entry != 0)

    other = stored[Int(met[i] & numbers) - 1]
    if other != keys[first + i] { mistake = min(mistake, first + i) }
  }

  mistake
}

// Removes what this part of the batch added, so that the keys can still be stored in order.
inline fn KeySet.take_back(edit self, first: Size, end: Size) {
  @size -= @probes.met[first..end].count(entry => entry == 0)
  (numbers, kept) = (number_mask(@entries), u32(@size))
  for home in @probes.homes[first..end] {
    edit bucket = @entries[home..Int(home) + bucket_size]
    for k in 0..bucket_size {
      bucket[k] = if bucket[k] & numbers > kept { 0 } else { bucket[k] }
    }
  }
}

fn KeySet.add_carefully(edit self, key: Key, index: Size) {
  at = @search(key, index)
  @probes.met[index] = @entries[at]
  if @entries[at] == 0 {
    @stored[@size] = key
    @size += 1
    @entries[at] = @probes.tags[index] | u32(@size)
  }
}

// Returns where the entry is for this key of the batch, or else the empty one where it belongs.
fn KeySet.search(self, key: Key, index: Size) -> Size {
  (numbers, tag) = (number_mask(@entries), @probes.tags[index])
  var at: Size = @probes.homes[index]
  loop {
    entry = @entries[at]
    if entry == 0 or (entry ^ tag <= numbers and @stored[Int(entry & numbers) - 1] == key) {
      return at
    }

    at = if at + 1 == @entries.size { 0 } else { at + 1 }
  }
}

// Says which of the keys aren't in the set. It's quick for those.
pub simd fn KeySet.find_all(edit self, keys: [Key], edit is_new: [Bool]) {
  require is_new.size == keys.size

  simd512.enable()

  is_new.fill(true)
  if @size == 0 { return }
  numbers = number_mask(@entries)
  for first in 0..keys.size by batch_size {
    batch = keys[first..].first_items(batch_size)
    @probes.locate(@entries, batch)
    for i, key in batch {
      @entries.prefetch(@probes.homes[i + lead])
      candidate = first_candidate(@entries, @probes.homes[i], @probes.tags[i], numbers)
      if candidate is some(at) and @entries[at] == 0 { continue }
      is_new[first + i] = @entries[@search(key, i)] == 0
    }
  }
}

// A small table grows 16 times over, since each growth files every key again.
simd fn KeySet.grow(edit self, needed: Size) {
  simd512.enable()
  var capacity = max(@entries.size / bucket_size * usual_load, 10)
  while capacity < needed {
    (factor, slack) = if capacity < 100_000 { (16, 4) } else { (2, 2) }
    larger = capacity * factor
    capacity = if capacity < @expected < larger * slack { @expected } else { larger }
  }

  @entries = []  // This frees the old table first.
  @entries = pages.zeros(capacity.ceil_div(usual_load) * bucket_size)
  pages.make_room(edit @stored, max_keys(@entries), item_bytes: 16)
  for first in 0..@size by batch_size {
    batch = @stored[first..@size].first_items(batch_size)
    @probes.locate(@entries, batch)
    for i in 0..batch.size {
      @entries.prefetch(@probes.homes[i + lead])
      file(edit @entries, @probes.homes[i], @probes.tags[i] | u32(first + i + 1))
    }
  }
}

inline fn file(edit entries: [Entry], home: Size, entry: Entry) {
  var start = home
  while entries[start + bucket_size - 1] != 0 { start = (start + bucket_size) % entries.size }
  edit bucket = entries[start..start + bucket_size]
  bucket[masks.bitmask_x16(k => bucket[k] == 0).trailing_zeros()] = entry
}

inline fn max_keys(entries: [Entry]) -> Size { entries.size / bucket_size * max_load }

// The bits of an entry that are a key's number.
inline fn number_mask(entries: [Entry]) -> u32 { u32((1 << max_keys(entries).bit_width()) - 1) }

// A hash is a fraction of the table's size. The whole part is the bucket, and the rest is the tag.
inline fn Probes.locate(edit self, entries: [Entry], batch: [Key]) {
  require batch.size <= batch_size, entries.size < 1 << 32

  (buckets, numbers) = (u32(entries.size / bucket_size), number_mask(entries))
  least_tag = numbers + 1
  for i, key in batch {
    scaled = u64(hash(key)) * u64(buckets)
    @homes[i] = u32((scaled >> 32) * bucket_size)
    @tags[i] = max(u32.wrap(scaled) & ~numbers, least_tag)
  }

  for home in @homes[..min(lead, batch.size)] { entries.prefetch(home) }
}

inline fn hash(key: Key) -> u32 {
  mixed = key.first *% 0x9e37_79b9_7f4a_7c15
  u32((((mixed ^ (mixed >> 32)) +% key.second) *% 0xd6e8_feb8_6659_fd93) >> 32)
}
