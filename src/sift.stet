// Picks items out of a list, where a branch for each would be hard to predict.
import masks

// A pass over the items that pass a test. It tests a block of 64 at once.
pub type Sift {
  // Where the current block ends, and a bit for each of its items that's still to be returned.
  end: Size = 0,
  wanted: u64 = 0,
  // How many items have been returned or passed over.
  pub readonly done: ProofOnly<Size> = proof_only(0),
}

pub inline fn Sift.new() -> Sift { Sift {} }

pub spec fn Sift.is_over<T>(self, items: [T], is_wanted: fn(T) -> Bool) -> Bool {
  @done <= items.size
    and @end - 64 <= @done <= @end
    and (@end >= 64 or @end == 0)
    and every k in 0..64 {
      has_bit(@wanted, k)
        == (@done <= @end - 64 + k < items.size and is_wanted(items[@end - 64 + k]))
    }
}

// Returns the index of the next item that's wanted. Give it the same items and test each time.
pub inline fn Sift.next<T>(edit self, items: [T], is_wanted: fn(T) -> Bool) -> Size? {
  proved require @is_over(items, is_wanted)
  claim every k in old @done..(result else items.size) { not is_wanted(items[k]) }
  claim if result is some(i) {
    old @done <= i < items.size
      and is_wanted(items[i])
      and @done == i + 1
      and @is_over(items, is_wanted)
  }

  spec start = @done
  while @wanted == 0 {
    invariant @is_over(items, is_wanted) and start <= @done
    invariant every k in start..@done { not is_wanted(items[k]) }

    if @end >= items.size { return none }
    @wanted = wanted_among(items, @end, is_wanted)
    @done = proof_only(@end)
    @end += 64
  }

  i = @end - 64 + masks.first_set_bit(@wanted)
  @wanted = masks.clear_first_set_bit(@wanted)
  @done = proof_only(i + 1)
  i
}

inline fn wanted_among<T>(items: [T], first: Size, is_wanted: fn(T) -> Bool) -> u64 {
  require first <= items.size
  claim every k in 0..64 {
    has_bit(result, k) == (first + k < items.size and is_wanted(items[first + k]))
  }

  if items.size - first >= 64 { return masks.bitmask_x64(k => is_wanted(items[first + k])) }
  var wanted: u64 = 0
  for k, item in items[first..] { wanted |= u64(is_wanted(item)) << k }

  wanted
}

test "it visits what a plain loop would" (items: List<u8>, copies: u8) {
  repeated = items.repeat(copies % 20)
  var visited = List<Int>(), sift = Sift.new()
  while sift.next(repeated, item => item % 3 == 0) is some(i) { visited.push(i) }
  expect visited == List.filled_by(repeated.size, i => i).filter(i => repeated[i] % 3 == 0)
}
