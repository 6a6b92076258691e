// Finds every position that tilting can reach, in order of how many tilts it takes.
import ./grid { Direction, Layer }
import ./positions { Positions }
import ./tilt { Slope }
import ./tray { Tray }

// How many positions are tilted together. It's enough to fill the vectors, and to give the hash
// table's slots time to arrive.
const batch_size = 32

// How a position was first reached: by this tilt, from the position at this index.
type Origin { parent: u32, direction: Direction }

pub type Explorer {
  pub readonly slopes: [Slope; 4],
  pub readonly found: Positions,
  // The start has no origin, so origins[i] is for the position at index i + 1.
  origins: List<Origin>,
  // How many of the positions have been tilted in every direction.
  expanded: Size,
}
  claim @expanded <= @found.items.size

  // No tilt of an expanded position has been missed.
  claim every i in 0..@expanded { leads_into(@found.items, @slopes, @found.items[i]) }

// Says whether every tilt of this position is in the list.
pub spec fn leads_into(items: [Layer], slopes: [Slope; 4], position: Layer) -> Bool {
  every way in 0..4 { items.has(slopes[way].tilt(position)) }
}

pub fn Explorer.new(tray: Tray, start: Layer) -> Explorer {
  claim result.found.items == [start]
  claim every direction: Direction { result.slopes[Int(direction)] == Slope.new(tray, direction) }

  var found = Positions.new()
  _ = found.add(start)
  slopes = [
    Slope.new(tray, :left),
    Slope.new(tray, :right),
    Slope.new(tray, :up),
    Slope.new(tray, :down),
  ]
  Explorer { slopes, found, origins: [], expanded: 0 }
}

pub fn Explorer.is_finished(self) -> Bool {
  claim if result {
    every position in @found.items { leads_into(@found.items, @slopes, position) }
  }

  @expanded == @found.items.size
}

// Tilts the next batch of positions in every direction, and adds the results that are new.
pub fn Explorer.advance(edit self) {
  claim @slopes == old @slopes
  claim extends(@found.items, old @found.items)

  first = @expanded
  count = min(batch_size, @found.items.size - first)
  var tilted = [[Layer.empty(); batch_size]; 4]
  for way, slope in @slopes {
    invariant every done in 0..way {
      every i in 0..count {
        tilted[done][i] == @slopes[done].tilt(@found.items[first + i])
      }
    }

    slope.tilt_all(@found.items[first..first + count], edit tilted[way][..count])
    for position in tilted[way][..count] { @found.prefetch(position) }
  }

  // A batch can span two depths, so it's added a parent at a time to keep the nearer ones first.
  for i in 0..count {
    invariant extends(@found.items, old @found.items)

    parent = @found.items[first + i]
    for way, slope in @slopes {
      invariant every done in 0..way { @found.items.has(@slopes[done].tilt(parent)) }

      if tilted[way][i] != parent and @found.add(tilted[way][i]) {
        @origins.push(Origin { parent: u32(first + i), direction: slope.direction })
      }
    }
  }

  @expanded += count
}

pub spec fn extends(items: [Layer], earlier: [Layer]) -> Bool {
  items.size >= earlier.size and every i in 0..earlier.size { items[i] == earlier[i] }
}

// Returns a shortest way from the start to the position at this index.
pub fn Explorer.moves_to(self, index: Size) -> List<Direction> {
  var moves = List<Direction>(), at = index
  while at > 0 {
    origin = @origins[at - 1]
    moves.push(origin.direction)
    at = origin.parent
  }

  moves.reversed()
}
