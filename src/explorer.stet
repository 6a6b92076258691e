// Finds every position that tilting can reach, in order of how many tilts it takes.
import ./grid { Direction, Layer }
import ./positions { Positions }
import ./tilt { Slope }
import ./tray { Tray }

// How many positions are tilted together. It's enough to fill the vectors, and to give the hash
// table's slots time to arrive.
const batch_size = 32

// How a position was first reached: by this tilt, from the position at this index.
type Origin { parent: u32, direction: Direction }

pub type Explorer {
  slopes: [Slope; 4],
  pub readonly found: Positions,
  // The start has no origin, so origins[i] is for the position at index i + 1.
  origins: List<Origin>,
  // How many of the positions have been tilted in every direction.
  expanded: Size,
}

pub fn Explorer.new(tray: Tray, start: Layer) -> Explorer {
  var found = Positions.new()
  _ = found.add(start)
  slopes = [
    Slope.new(tray, :left),
    Slope.new(tray, :right),
    Slope.new(tray, :up),
    Slope.new(tray, :down),
  ]
  Explorer { slopes, found, origins: [], expanded: 0 }
}

pub fn Explorer.is_finished(self) -> Bool { @expanded == @found.items.size }

// Tilts the next batch of positions in every direction, and adds the results that are new.
pub fn Explorer.advance(edit self) {
  first = @expanded
  count = min(batch_size, @found.items.size - first)
  var tilted = [[Layer.empty(); batch_size]; 4]
  for way, slope in @slopes {
    slope.tilt_all(@found.items[first..first + count], edit tilted[way][..count])
    for position in tilted[way][..count] { @found.prefetch(position) }
  }

  // A batch can span two depths, so it's added a parent at a time to keep the nearer ones first.
  for i in 0..count {
    parent = @found.items[first + i]
    for way, slope in @slopes {
      if tilted[way][i] != parent and @found.add(tilted[way][i]) {
        @origins.push(Origin { parent: u32(first + i), direction: slope.direction })
      }
    }
  }

  @expanded += count
}

// Returns a shortest way from the start to the position at this index.
pub fn Explorer.moves_to(self, index: Size) -> List<Direction> {
  var moves = List<Direction>(), at = index
  while at > 0 {
    origin = @origins[at - 1]
    moves.push(origin.direction)
    at = origin.parent
  }

  moves.reversed()
}
