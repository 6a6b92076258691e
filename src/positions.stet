// A set of positions that keeps them in the order they were added, so that it's also a search's
// queue. A position is where all the seeds are.
import ./grid { Layer }

const initial_slots = 256

// `tag` is a position's hash, which settles nearly every mismatch without reading the position.
// `number` counts from 1, so that 0 can mark an empty slot.
type Slot { tag: u32, number: u32 }

const empty_slot = Slot { tag: 0, number: 0 }

// The table uses open addressing. Its size is a power of two, and at least half of it is empty.
pub type Positions { pub readonly items: List<Layer>, slots: List<Slot> }

pub fn Positions.new() -> Positions {
  claim result.items.is_empty()

  Positions { items: [], slots: List.filled(initial_slots, empty_slot) }
}

// Returns false if the position was already there.
pub inline fn Positions.add(edit self, position: Layer) -> Bool {
  claim @items == if result { old @items + [position] } else { old @items }
  claim result or (old @items).has(position)

  tag = hash(position)
  var at = home(@slots, tag)
  while @slots[at].number != 0 {
    slot = @slots[at]
    if slot.tag == tag and @items[slot.number - 1] == position { return false }
    at = (at + 1) & (@slots.size - 1)
  }

  @items.push(position)
  @slots[at] = Slot { tag, number: u32(@items.size) }
  if @items.size > @slots.size / 2 { @slots = doubled(@slots) }
  true
}

// A large table isn't in the cache, so this starts to fetch the slot that `add` will need.
pub inline fn Positions.prefetch(self, position: Layer) {
  @slots.prefetch(home(@slots, hash(position)))
}

fn doubled(slots: [Slot]) -> List<Slot> {
  var larger = List.filled(2 * slots.size, empty_slot)
  for slot in slots {
    if slot.number == 0 { continue }
    var at = home(larger, slot.tag)
    while larger[at].number != 0 { at = (at + 1) & (larger.size - 1) }
    larger[at] = slot
  }

  larger
}

inline fn home(slots: [Slot], tag: u32) -> Int { Int(tag) & (slots.size - 1) }

inline fn hash(position: Layer) -> u32 { u32(mix(mix(position.small) ^ position.large) >> 32) }

// Spreads each bit over the whole word. The factor is 2^64 over the golden ratio.
inline fn mix(bits: u64) -> u64 {
  factor = u64(0x9e37_79b9_7f4a_7c15)
  (bits *% factor) ^ bits.mul_high(factor)
}

test "it agrees with a Set, as it grows" {
  var positions = Positions.new(), expected = Set<Layer>()
  for n in 0..5000 {
    var position = Layer.empty()
    position.set(grid.squares[n * n % 61], :small)
    position.set(grid.squares[n % 59], :large)
    expect positions.add(position) == not expected.has(position)
    expected.add(position)
  }

  expect positions.items == expected.keys() and expected.size > 4 * initial_slots
}

test "two positions with the same hash are both kept" {
  first = Layer.new(0xbd66_8385, 0xbc83_0000_0000)
  second = Layer.new(0x9c7a_2251, 0x7d63_0000_0000)
  expect hash(first) == hash(second)

  var positions = Positions.new()
  expect positions.add(first) and positions.add(second)
  expect not positions.add(first) and not positions.add(second)
}
