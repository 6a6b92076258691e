// An exact set of 128-bit keys, which are added many at a time and kept in the order they came.
import hint
import masks
import cpu/simd512
import ./pages

pub data Key { first: u64, second: u64 }

pub const blank_key = Key { first: 0, second: 0 }

// A bucket is a cache line, and fills from its start. An entry is 0 if it's empty. Otherwise its
// low bits are a key's number, counting from 1, and the rest are a tag from that key's hash. A key
// whose bucket is full goes in the next one.
type Bucket = [u32; bucket_size]

const bucket_size = 16
const buckets_per_page = 64

// How many keys a bucket is meant to have on average, and how many make the table grow.
const usual_load = 9
const max_load = 12

// Hashes are worked out for this many keys at a time.
const batch_size = 512

// A large table isn't in the cache, so each bucket is fetched this many keys before it's needed.
const lead = 24

// Where a batch of keys belong: each one's bucket and tag.
type Places { homes: [u32; batch_size + lead], tags: [u32; batch_size] }

pub type KeySet {
  // The keys are at the start of this, and the rest is room for the next batch.
  stored: List<Key> = [],
  size: Size = 0,
  buckets: List<Bucket> = [],
  // The most keys that it's likely to get. It only decides how the table grows.
  expected: Size,
  places: Places,
}

pub fn KeySet.new(expected: Size) -> KeySet { KeySet { expected, places: Places.new() } }

pub inline fn KeySet.keys(self) -> [Key] { @stored[..@size] }

// Adds the keys in order, and says which were new.
pub simd fn KeySet.add_all(edit self, keys: [Key], edit is_new: [Bool]) {
  require is_new.size == keys.size

  simd512.enable()
  if @size + keys.size > @buckets.size * max_load { @grow(@size + keys.size) }

  for first in 0..keys.size by batch_size {
    end = min(first + batch_size, keys.size)
    @add_batch(keys[first..end], edit is_new[first..end])
  }
}

inline fn KeySet.add_batch(edit self, keys: [Key], edit is_new: [Bool]) {
  require is_new.size == keys.size, keys.size <= batch_size

  @places.locate(@buckets, keys)
  @stored.grow_to(@size + keys.size, blank_key)
  var done: Size = 0
  loop {
    (done, @size) =
      add_quickly(edit @buckets, edit @stored, @size, keys, done, @places, edit is_new)
    if done == keys.size { return }

    (key, tag) = (keys[done], @places.tags[done])
    (bucket, slot) = search(@buckets, @stored, key, @places.homes[done], tag)
    is_new[done] = @buckets[bucket][slot] == 0
    if is_new[done] {
      @stored[@size] = key
      @size += 1
      @buckets[bucket][slot] = tag | u32(@size)
    }

    done += 1
  }
}

// Adds keys from `first` on, until it comes to one whose bucket is full or has another key with its
// tag. Returns where it stopped, and how many keys are now stored.
//
// Whether a key is new is hard to predict, so both answers take the same path. The key is stored,
// and then compared with the one that its entry names, which may be itself.
simd fn add_quickly(
  edit buckets: [Bucket],
  edit stored: [Key],
  size: Size,
  keys: [Key],
  first: Size,
  places: Places,
  edit is_new: [Bool],
) -> (Size, Size) {
  require is_new.size == keys.size, keys.size <= batch_size
  require size + keys.size - first <= stored.size, stored.size < 1 << 32

  simd512.enable()
  hint.no_inline()

  numbers = number_mask(buckets)
  var count = size
  for i in first..keys.size {
    invariant size <= count <= size + i - first

    buckets.prefetch(places.homes[i + lead])
    (key, tag) = (keys[i], places.tags[i])
    stored[count] = key
    edit bucket = buckets[places.homes[i]]
    slot = first_candidate(bucket, tag, numbers) else return (i, count)
    is_empty = bucket[slot] == 0
    entry = if is_empty { tag | u32(count + 1) } else { bucket[slot] }
    bucket[slot] = entry
    if stored[Int(entry & numbers) - 1] != key { return (i, count) }
    is_new[i] = is_empty
    count += Int(is_empty)
  }

  (keys.size, count)
}

// Says which of the keys aren't in the set.
pub simd fn KeySet.find_all(edit self, keys: [Key], edit is_new: [Bool]) {
  require is_new.size == keys.size

  simd512.enable()
  is_new.fill(true)
  if @size == 0 { return }

  numbers = number_mask(@buckets)
  for first in 0..keys.size by batch_size {
    batch = keys[first..min(first + batch_size, keys.size)]
    @places.locate(@buckets, batch)
    for i, key in batch {
      @buckets.prefetch(@places.homes[i + lead])
      (home, tag) = (@places.homes[i], @places.tags[i])
      if first_candidate(@buckets[home], tag, numbers) is some(slot) and @buckets[home][slot] == 0 {
        continue
      }

      (bucket, slot) = search(@buckets, @stored, key, home, tag)
      is_new[first + i] = @buckets[bucket][slot] == 0
    }
  }
}

// Returns the first slot that's empty, or has this tag or a tag of 0.
inline fn first_candidate(bucket: Bucket, tag: u32, numbers: u32) -> masks.Lane16? {
  slots = masks.bitmask_x16(k => min(bucket[k], bucket[k] ^ tag) <= numbers)
  if slots == 0 { none } else { slots.trailing_zeros() }
}

// Returns the bucket and the slot that have the key, or else the empty ones where it belongs.
fn search(buckets: [Bucket], stored: [Key], key: Key, home: Size, tag: u32) -> (Size, Size) {
  hint.no_inline()
  numbers = number_mask(buckets)
  var at = home
  loop {
    for slot, entry in buckets[at] {
      if entry == 0 or (entry ^ tag <= numbers and stored[Int(entry & numbers) - 1] == key) {
        return (at, slot)
      }
    }

    at = (at + 1) % buckets.size
  }
}

// A small table grows 16 times over, since each growth files every key again.
simd fn KeySet.grow(edit self, needed: Size) {
  simd512.enable()
  var capacity = max(@buckets.size * usual_load, 10)
  while capacity < needed {
    is_small = capacity < 100_000
    larger = capacity * if is_small { 16 } else { 2 }
    capacity = if capacity < @expected < larger * if is_small { 4 } else { 2 } {
      @expected
    } else {
      larger
    }
  }

  @buckets = []
  @buckets = List.filled(capacity.ceil_div(usual_load), [u32(0); bucket_size])
  pages.make_room(edit @stored, @buckets.size * max_load, item_bytes: 16)

  // A new page that's read before it's written has to be mapped twice, which stops every core.
  for at in 0..@buckets.size by buckets_per_page { @buckets[at][0] = 0 }

  for first in 0..@size by batch_size {
    batch = @stored[first..min(first + batch_size, @size)]
    @places.locate(@buckets, batch)
    for i in 0..batch.size {
      @buckets.prefetch(@places.homes[i + lead])
      file(edit @buckets, @places.homes[i], @places.tags[i] | u32(first + i + 1))
    }
  }
}

inline fn file(edit buckets: [Bucket], home: Size, entry: u32) {
  var at = home
  while buckets[at][bucket_size - 1] != 0 { at = (at + 1) % buckets.size }
  edit bucket = buckets[at]
  bucket[masks.bitmask_x16(k => bucket[k] == 0).trailing_zeros()] = entry
}

// The bits of an entry that are a key's number.
inline fn number_mask(buckets: [Bucket]) -> u32 {
  u32((1 << (buckets.size * max_load).bit_width()) - 1)
}

inline fn Places.new() -> Places {
  Places { homes: [0; batch_size + lead], tags: [0; batch_size] }
}

// A hash is a fraction of the table's size. The whole part is the bucket, and the rest is the tag.
inline fn Places.locate(edit self, buckets: [Bucket], batch: [Key]) {
  require batch.size <= batch_size

  (count, tag_mask) = (u32(buckets.size), ~number_mask(buckets))
  for i, key in batch {
    scaled = u64(hash(key)) * u64(count)
    @homes[i] = u32(scaled >> 32)
    @tags[i] = u32.wrap(scaled) & tag_mask
  }

  for i in 0..min(lead, batch.size) { buckets.prefetch(@homes[i]) }
}

inline fn hash(key: Key) -> u32 {
  mixed = key.first *% 0x9e37_79b9_7f4a_7c15
  u32((((mixed ^ (mixed >> 32)) +% key.second) *% 0xd6e8_feb8_6659_fd93) >> 32)
}
