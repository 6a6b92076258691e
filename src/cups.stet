// Chooses where a level's cups go. They're put under a position that the seeds can reach, so the
// level can be solved, and under the best sorted one, so that solving it feels like sorting.
import ./explorer { Explorer }
import ./grid { Layer, Squares, side }
import ./level { Level }
import ./tilt { Slope }
import ./tray { Tray }

pub data Choice {
  cups: Layer,
  // The fewest tilts that fill the cups.
  tilts: Size,
  // This is 0 if each size of seed ends in one heap, and the two heaps don't touch.
  untidiness: Int,
}

// Returns the tidiest choice that takes the wanted number of tilts, or as many as any does. Returns
// none if no tilt moves a seed.
pub fn choose(tray: Tray, seeds: Layer, wanted_tilts: Size) -> Choice? {
  if wanted_tilts == 0 { return none }
  var explorer = Explorer.new(Level { tray, seeds, cups: Layer.empty() }, 0), tilts = 1
  while tilts < wanted_tilts and not explorer.is_finished() {
    explorer.advance_one_tilt()
    tilts += 1
  }

  openings = Openings.new(tray)
  var best: Choice? = none
  for cups in explorer.waiting() {
    untidiness = openings.untidiness(cups)
    if best is some(choice) and choice.untidiness <= untidiness { continue }
    if not explorer.is_repeat(cups) { best = Choice { cups, tilts, untidiness } }
  }

  best else choose(tray, seeds, tilts - 1)
}

// The squares that have no divider on their left, and those that have none above them.
type Openings { left: Squares, up: Squares }

fn Openings.new(tray: Tray) -> Openings {
  (left, up) = (Slope.new(tray, :left), Slope.new(tray, :up))
  Openings { left: ~(left.walls | left.slots), up: ~(up.walls | up.slots) }
}

fn Openings.untidiness(self, seeds: Layer) -> Int {
  is_mixed = @spread(seeds.small) & seeds.large != 0
  @extra_heaps(seeds.small) + @extra_heaps(seeds.large) + Int(is_mixed)
}

// Counts the heaps after the first. Seeds are in one heap if they touch with no divider between.
fn Openings.extra_heaps(self, seeds: Squares) -> Int {
  var rest = seeds, extra = 0
  while rest != 0 {
    if rest != seeds { extra += 1 }
    var heap: Squares = 0, grown = rest & ~(rest - 1)
    while grown != heap { (heap, grown) = (grown, @spread(grown) & rest) }
    rest &= ~heap
  }

  extra
}

// Adds the squares that touch the set.
fn Openings.spread(self, set: Squares) -> Squares {
  along_rows = ((set & @left) >> 1) | ((set <<% 1) & @left)
  along_columns = ((set & @up) >> side) | ((set <<% side) & @up)
  set | along_rows | along_columns
}
