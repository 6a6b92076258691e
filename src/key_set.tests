import random

// Adds the batches to a KeySet and to a Set, which have to agree before and after each.
fn compare_with_set(batches: [List<Key>], expected: Size) {
  var set = KeySet.new(expected), model = Set<Key>()
  for batch in batches {
    var is_new = List.filled(batch.size, false)
    set.find_all(batch, edit is_new)
    expect is_new == batch.map(key => not model.has(key))

    set.add_all(batch, edit is_new)
    for i, key in batch {
      expect is_new[i] == not model.has(key)
      model.add(key)
    }

    expect set.keys() == model.keys()
  }
}

test "it agrees with a Set, as it grows" (seed: u64, expected: u16) {
  var rng = random.new(seed)
  batches = List.filled_by(6, _ => List.filled_by(rng.below(1 << rng.below(11)), _ => Key {
    first: u64(rng.below(40)) << 56,
    second: u64(rng.below(40)),
  }))

  compare_with_set(batches, Int(expected) / 16)
}

test "keys with the same hash are all kept, even when they overflow the last bucket" {
  // The second word cancels the first, and leaves a sum that hashes to the end of the table.
  sum = List.filled_by(1000, n => u64(n)).max_by(n => hash(Key { first: 0, second: n })) else 0
  keys = List.filled_by(200, n => {
    mixed = u64(n) *% 0x9e37_79b9_7f4a_7c15
    Key { first: u64(n), second: sum -% (mixed ^ (mixed >> 32)) }
  })

  expect keys.all(key => hash(key) == hash(keys[0]))
  compare_with_set([copy keys[..50], copy keys[20..150], keys + keys], 0)
}
