// Chooses where a level's cups go. They're put under a position that the seeds can reach, so the
// level can be solved, and under the best sorted one, so that solving it feels like sorting.
import ./census { Census }
import ./grid { Direction, Layer, Squares, side }
import ./level { is_inside }
import ./search
import ./swing
import ./tilt { Slope }
import ./tray { Tray }

pub data Choice {
  cups: Layer,
  // The first of the shortest ways to fill the cups.
  solution: List<Direction>,
  // This is 0 if each size of seed ends in one heap, and the two heaps don't touch.
  untidiness: Int,
}

// Returns the tidiest choice that takes the wanted number of tilts, or as many as any does. Returns
// none if no tilt moves a seed.
pub fn choose(tray: Tray, seeds: Layer, wanted_tilts: Size) -> Choice? {
  claim if is_inside(seeds, tray) and result is some(choice) { is_inside(choice.cups, tray) }

  var census = Census.new(tray, seeds, 0)
  choose_by(edit census, tray, wanted_tilts)
    else if census.tilts > 1 { choose(tray, seeds, census.tilts - 1) } else { none }
}

// Takes a new census as far as this many tilts, and returns the tidiest choice that takes just that
// many. In a tie, it's the first that was found.
pub fn choose_by(edit census: Census, tray: Tray, tilts: Size) -> Choice? {
  proved require census.is_right() and census.level.tray == tray
  spec starts_inside = is_inside(old census.level.seeds, tray)
  claim census.level == old census.level and census.is_right()
  claim if starts_inside and result is some(choice) { is_inside(choice.cups, tray) }

  while census.tilts < tilts and not census.is_finished() { census.add_a_tilt() }
  if census.tilts != tilts { return none }

  openings = Openings.new(tray)
  var best: (Size, Layer)? = none, untidiness = Int.max_value()
  census.each_farthest((listing, end) => {
    invariant if starts_inside and best is some((_, chosen)) { is_inside(chosen, tray) }

    cups = swing.position_of(end)
    proof if starts_inside { search.listings_stay_inside(census.level, listing) }
    if openings.least_untidiness(cups) >= untidiness { return }
    if openings.untidiness(cups) < untidiness and not census.is_repeat(end) {
      (best, untidiness) = ((listing, cups), openings.untidiness(cups))
    }
  })

  (listing, cups) = try best
  Choice { cups, solution: census.lineage.moves_to(listing), untidiness }
}

// The squares that have no divider on their left, and those that have none above them.
type Openings { left: Squares, up: Squares }

fn Openings.new(tray: Tray) -> Openings {
  (left, up) = (Slope.new(tray, :left), Slope.new(tray, :up))
  Openings { left: ~(left.walls | left.slots), up: ~(up.walls | up.slots) }
}

fn Openings.untidiness(self, seeds: Layer) -> Int {
  is_mixed = @spread(seeds.small) & seeds.large != 0
  @extra_heaps(seeds.small) + @extra_heaps(seeds.large) + Int(is_mixed)
}

// This is much quicker, and seldom lower. Each pair of seeds that touch joins two heaps, except
// for one pair in each ring of seeds. It only knows about the rings that are blocks of four.
inline fn Openings.least_untidiness(self, seeds: Layer) -> Int {
  var least = Int(@spread(seeds.small) & seeds.large != 0)
  for set in [seeds.small, seeds.large] {
    (side_by_side, stacked) = (set & (set <<% 1) & @left, set & (set <<% side) & @up)
    blocks = side_by_side & (side_by_side <<% side) & stacked & (stacked <<% 1)
    heaps =
      set.count_ones() - side_by_side.count_ones() - stacked.count_ones() + blocks.count_ones()
    least += max(heaps - 1, 0)
  }

  least
}

// Counts the heaps after the first. Seeds are in one heap if they touch with no divider between.
fn Openings.extra_heaps(self, seeds: Squares) -> Int {
  var rest = seeds, extra = 0
  while rest != 0 {
    if rest != seeds { extra += 1 }
    var heap: Squares = 0, grown = rest & ~(rest - 1)
    while grown != heap { (heap, grown) = (grown, @spread(grown) & rest) }
    rest &= ~heap
  }

  extra
}

// Adds the squares that touch the set.
fn Openings.spread(self, set: Squares) -> Squares {
  along_rows = ((set & @left) >> 1) | ((set <<% 1) & @left)
  along_columns = ((set & @up) >> side) | ((set <<% side) & @up)
  set | along_rows | along_columns
}
