// Memory comes about four times as fast in huge pages as in small ones.

const small_page = 4096
const megabyte = 1 << 20

// Reserves room for this many items in all. A list that grows in place keeps its small pages, so
// one that's about to be large is moved to a new block. If that has 4 MB or more, its huge pages
// are only taken as they're used.
pub fn make_room<T: Copy>(edit list: List<T>, size: Size, item_bytes: Size) {
  claim identical(list, old list)

  if size * item_bytes < megabyte or list.size * item_bytes > 4 * megabyte {
    list.reserve_exact(size - list.size)
  } else {
    var moved = List<T>()
    moved.reserve_exact(max(size, 4 * megabyte / item_bytes))
    moved.extend(list)
    list = moved
  }
}

// Returns zeros that are ready to be read and then written. A new page that's read first has to be
// mapped twice, and the second time stops every core.
pub fn zeros(size: Size) -> List<u32> {
  claim result.size == size and every zero in result { zero == 0 }

  var list = List.filled(size, u32(0))
  for at in 0..size by small_page / 4 { list[at] = 0 }
  list
}
