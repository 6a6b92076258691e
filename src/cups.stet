// Chooses where a level's cups go. They're put under a position that the seeds can reach, so the
// level can be solved, and under the best sorted one, so that solving it feels like sorting.
import ./explorer { Explorer }
import ./grid { Layer, Squares, side }
import ./tilt { Slope }
import ./tray { Tray }

pub data Choice {
  cups: Layer,
  // The fewest tilts that fill the cups.
  tilts: Size,
  // This is 0 if each size of seed ends in one heap, and the two heaps don't touch.
  untidiness: Int,
}

// Returns the tidiest choice that takes the wanted number of tilts, or as many as any does. Returns
// none if no tilt moves a seed.
pub fn choose(tray: Tray, seeds: Layer, wanted_tilts: Size) -> Choice? {
  var explorer = Explorer.new(tray, seeds)
  while not explorer.is_finished() and farthest(explorer) <= wanted_tilts { explorer.advance() }

  tilts = min(wanted_tilts, farthest(explorer))
  if tilts == 0 { return none }

  openings = Openings.new(tray)
  candidates =
    explorer.found.items[count_nearer(explorer, tilts)..count_nearer(explorer, tilts + 1)]
  cups =
    candidates.min_by(position => openings.untidiness(position)) else panic("a depth was skipped")
  Choice { cups, tilts, untidiness: openings.untidiness(cups) }
}

fn farthest(explorer: Explorer) -> Size { explorer.moves_to(explorer.found.items.size - 1).size }

// Returns how many positions take fewer tilts than this. They're in order, so it bisects.
fn count_nearer(explorer: Explorer, tilts: Size) -> Size {
  var low: Size = 0, high = explorer.found.items.size
  while low < high {
    middle = (low + high) / 2
    if explorer.moves_to(middle).size < tilts { low = middle + 1 } else { high = middle }
  }

  low
}

// The squares that have no divider on their left, and those that have none above them.
type Openings { left: Squares, up: Squares }

fn Openings.new(tray: Tray) -> Openings {
  (left, up) = (Slope.new(tray, :left), Slope.new(tray, :up))
  Openings { left: ~(left.walls | left.slots), up: ~(up.walls | up.slots) }
}

fn Openings.untidiness(self, seeds: Layer) -> Int {
  is_mixed = @spread(seeds.small) & seeds.large != 0
  @extra_heaps(seeds.small) + @extra_heaps(seeds.large) + Int(is_mixed)
}

// Counts the heaps after the first. Seeds are in one heap if they touch with no divider between.
fn Openings.extra_heaps(self, seeds: Squares) -> Int {
  var rest = seeds, extra = 0
  while rest != 0 {
    if rest != seeds { extra += 1 }
    var heap: Squares = 0, grown = rest & ~(rest - 1)
    while grown != heap { (heap, grown) = (grown, @spread(grown) & rest) }
    rest &= ~heap
  }

  extra
}

// Adds the squares that touch the set.
fn Openings.spread(self, set: Squares) -> Squares {
  along_rows = ((set & @left) >> 1) | ((set <<% 1) & @left)
  along_columns = ((set & @up) >> side) | ((set <<% side) & @up)
  set | along_rows | along_columns
}
