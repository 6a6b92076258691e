// Picks items out of a list, where a branch for each would be hard to predict.
import masks

// Visits the index of each item that passes a test. It tests 64 at once.
pub inline fn each_where<T>(items: [T], is_wanted: fn(T) -> Bool, visit: fn(Size)) {
  for first in 0..items.size by 64 {
    var wanted: u64 = 0
    if items.size - first >= 64 {
      wanted = masks.bitmask_x64(k => is_wanted(items[first + k]))
    } else {
      for k, item in items[first..] { wanted |= u64(is_wanted(item)) << k }
    }

    while wanted != 0 {
      visit(first + masks.first_set_bit(wanted))
      wanted = masks.clear_first_set_bit(wanted)
    }
  }
}

test "it visits what a plain loop would" (items: List<u8>, copies: u8) {
  repeated = items.repeat(copies % 20)
  var visited = List<Int>()
  each_where(repeated, item => item % 3 == 0, i => visited.push(i))
  expect visited == List.filled_by(repeated.size, i => i).filter(i => repeated[i] % 3 == 0)
}
