import random { Rng }
import ./swing { near_end }

// A made-up search, with the moves to each listing written out. A repeat adds nothing.
type Sample { lineage: Lineage, moves: List<List<Direction>>, repeats: List<Size> }

fn random_sample(edit rng: Rng) -> Sample {
  var lineage = Lineage.new(), moves: List<List<Direction>> = [[], []], repeats: List<Size> = [1]
  (size, fertility) = (rng.between(2, 600), 0.5 + 0.5 * rng.float())
  while lineage.broods.size < min(size, moves.size) {
    parent = lineage.broods.size
    is_repeat = parent >= start_listings and rng.chance(0.05)
    if is_repeat { repeats.push(parent) }
    ends = if not is_repeat and rng.chance(fertility) { u8(rng.between(1, 3)) } else { 0 }
    lineage.extend([if ends == 0 { 0 } else { ends | (u8(rng.below(4)) << swing.shard_shift) }])

    is_rows = parent == 0 or moves[parent].last() is some(:up | :down)
    if ends & near_end != 0 {
      moves.push(moves[parent] + [if is_rows { :left } else { :up }])
    }

    if ends & far_end != 0 {
      moves.push(moves[parent] + [if is_rows { :right } else { :down }])
    }
  }

  Sample { lineage, moves, repeats }
}

test "it finds the moves to every listing" (seed: u64) {
  var rng = random.new(seed)
  sample = random_sample(edit rng)
  expect List.filled_by(sample.lineage.listed, at => sample.lineage.moves_to(at)) == sample.moves
}

test "the cutoff is where a search that goes a step at a time would stop" (seed: u64) {
  var rng = random.new(seed)
  Sample { lineage, repeats, .. } = random_sample(edit rng)
  limit = rng.between(1, lineage.listed)
  firsts = List.filled_by(lineage.listed + 1, at => at).filter(at => not repeats.has(at))

  var expanded = 0, expected: Cutoff? = Cutoff { listings: start_listings, positions: 1 }
  while expected is some(now) and now.positions <= limit {
    is_finished = expanded == now.positions
    expanded = min(expanded + 32, now.positions)
    expected = if lineage.broods.slice(0, firsts[expanded]) is some(broods) and not is_finished {
      listings = start_listings + broods.sum(brood => (brood & both_ends).count_ones())
      Cutoff { listings, positions: firsts.count(at => at < listings) }
    } else {
      none
    }
  }

  expect lineage.cutoff(repeats, limit) == expected
}
