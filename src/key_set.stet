// An exact set of 128-bit keys, which are added many at a time and kept in the order they came.
import hint
import masks
import cpu/simd512

pub data Key { first: u64, second: u64 }

pub const blank_key = Key { first: 0, second: 0 }

// A bucket is a cache line, and fills from its start. An entry is 0 if it's empty. Otherwise its
// low bits are a key's number, counting from 1, and the rest are a tag from that key's hash. A key
// whose bucket is full goes in the next one.
type Bucket = [u32; bucket_size]

const bucket_size = 16

// How many keys a bucket is meant to have on average, and how many make the table grow.
const usual_load = 9
const max_load = 12

// Hashes are worked out for this many keys at a time.
const batch_size = 512

// A large table isn't in the cache, so each bucket is fetched this many keys before it's needed.
const lead = 24

// Where a batch of keys belong: each one's bucket and tag.
type Places { homes: [u32; batch_size + lead], tags: [u32; batch_size] }

pub type KeySet {
  pub readonly keys: List<Key>,
  buckets: List<Bucket>,
  // The most keys that it's likely to get. It only decides how the table grows.
  expected: Size,
}

pub fn KeySet.new(expected: Size) -> KeySet { KeySet { keys: [], buckets: [], expected } }

// Adds the keys in order, and pushes the index of each one that was already there to `known`.
pub simd fn KeySet.add_all(edit self, keys: [Key], edit known: List<u32>) {
  simd512.enable()
  if @keys.size + keys.size > @buckets.size * max_load { @grow(@keys.size + keys.size) }

  var places = Places.new(), size = @keys.size, known_count = known.size
  @keys.grow_by(keys.size, blank_key)
  known.grow_by(keys.size, 0)
  edit buckets = @buckets[..]
  edit stored = @keys[..]
  edit indexes = known[..]
  numbers = number_mask(buckets)
  for first in 0..keys.size by batch_size {
    batch = keys[first..min(first + batch_size, keys.size)]
    places.locate(buckets, batch)
    for i, key in batch {
      buckets.prefetch(places.homes[i + lead])
      is_new = add(edit buckets, edit stored, size, key, places.homes[i], places.tags[i], numbers)
      indexes[known_count] = u32(first + i)
      size += Int(is_new)
      known_count += Int(not is_new)
    }
  }

  @keys.truncate(size)
  known.truncate(known_count)
}

// Pushes the index of each key that's in the set to `known`.
pub simd fn KeySet.find_all(self, keys: [Key], edit known: List<u32>) {
  simd512.enable()
  if @keys.is_empty() { return }

  var places = Places.new()
  numbers = number_mask(@buckets)
  for first in 0..keys.size by batch_size {
    batch = keys[first..min(first + batch_size, keys.size)]
    places.locate(@buckets, batch)
    for i, key in batch {
      @buckets.prefetch(places.homes[i + lead])
      (home, tag) = (places.homes[i], places.tags[i])
      if first_candidate(@buckets[home], tag, numbers) is some(slot) and @buckets[home][slot] == 0 {
        continue
      }

      (bucket, slot) = search(@buckets, @keys, key, home, tag)
      if @buckets[bucket][slot] != 0 { known.push(u32(first + i)) }
    }
  }
}

// Returns whether the key is new, in which case it's now at stored[size]. That's hard to predict,
// so both answers take the same path: the key is stored, and then compared with the one that the
// entry names, which may be itself.
inline fn add(
  edit buckets: [Bucket],
  edit stored: [Key],
  size: Size,
  key: Key,
  home: Size,
  tag: u32,
  numbers: u32,
) -> Bool {
  stored[size] = key
  edit bucket = buckets[home]
  if first_candidate(bucket, tag, numbers) is some(slot) {
    is_empty = bucket[slot] == 0
    entry = if is_empty { tag | u32(size + 1) } else { bucket[slot] }
    bucket[slot] = entry
    other = stored[Int(entry & numbers) - 1]
    if (other.first ^ key.first) | (other.second ^ key.second) == 0 { return is_empty }
  }

  hint.cold_path()
  (later, slot) = search(buckets, stored, key, home, tag)
  if buckets[later][slot] != 0 { return false }
  buckets[later][slot] = tag | u32(size + 1)
  true
}

// Returns the first slot that's empty or has this tag.
inline fn first_candidate(bucket: Bucket, tag: u32, numbers: u32) -> masks.Lane16? {
  slots = masks.bitmask_x16(k => (bucket[k] == 0) | (bucket[k] ^ tag <= numbers))
  if slots == 0 { none } else { slots.trailing_zeros() }
}

// Returns the bucket and the slot that have the key, or else the empty ones where it belongs.
fn search(buckets: [Bucket], stored: [Key], key: Key, home: Size, tag: u32) -> (Size, Size) {
  hint.no_inline()
  numbers = number_mask(buckets)
  var at = home
  loop {
    for slot, entry in buckets[at] {
      if entry == 0 or (entry ^ tag <= numbers and stored[Int(entry & numbers) - 1] == key) {
        return (at, slot)
      }
    }

    at = (at + 1) % buckets.size
  }
}

// A small table grows 16 times over, since each growth files every key again.
simd fn KeySet.grow(edit self, needed: Size) {
  simd512.enable()
  var capacity = max(@buckets.size * usual_load, 10)
  while capacity < needed {
    larger = capacity * if capacity < 100_000 { 16 } else { 2 }
    capacity = if capacity < @expected < 2 * larger { @expected } else { larger }
  }

  @buckets = []
  @buckets = List.filled(capacity.ceil_div(usual_load), [u32(0); bucket_size])
  @keys.reserve_exact(@buckets.size * max_load - @keys.size)

  var places = Places.new()
  for first in 0..@keys.size by batch_size {
    batch = @keys[first..min(first + batch_size, @keys.size)]
    places.locate(@buckets, batch)
    for i in 0..batch.size {
      @buckets.prefetch(places.homes[i + lead])
      file(edit @buckets, places.homes[i], places.tags[i] | u32(first + i + 1))
    }
  }
}

inline fn file(edit buckets: [Bucket], home: Size, entry: u32) {
  var at = home
  while buckets[at][bucket_size - 1] != 0 { at = (at + 1) % buckets.size }
  edit bucket = buckets[at]
  bucket[masks.bitmask_x16(k => bucket[k] == 0).trailing_zeros()] = entry
}

// The bits of an entry that are a key's number.
inline fn number_mask(buckets: [Bucket]) -> u32 {
  u32((1 << (buckets.size * max_load).bit_width()) - 1)
}

inline fn Places.new() -> Places {
  Places { homes: [0; batch_size + lead], tags: [0; batch_size] }
}

// A hash is a fraction of the table's size. The whole part is the bucket, and the rest is the tag.
inline fn Places.locate(edit self, buckets: [Bucket], batch: [Key]) {
  require batch.size <= batch_size

  (count, tag_mask) = (u32(buckets.size), ~number_mask(buckets))
  for i, key in batch {
    scaled = u64(hash(key)) * u64(count)
    @homes[i] = u32(scaled >> 32)
    @tags[i] = u32.wrap(scaled) & tag_mask
  }

  for i in 0..min(lead, batch.size) { buckets.prefetch(@homes[i]) }
}

inline fn hash(key: Key) -> u32 {
  mixed = key.first *% 0x9e37_79b9_7f4a_7c15
  u32((((mixed ^ (mixed >> 32)) +% key.second) *% 0xd6e8_feb8_6659_fd93) >> 32)
}
