// Turns a point budget into a cutoff.

import parallel
import sorted/numbers

import ./asking { BadRequest }
import ./borders { Side }
import ./cutoff { Cutoff }
import ./index { BadFile, Index, Region }
import ./ranking { Rank }
import ./reader { Fetched }
import ./tree { Layer, layer_count, top_layer }

// The layers above `lowest` fit in the budget, and leave `spare` points to spend on that one.
pub data Plan { lowest: Layer, spare: Size }

// A core takes this many runs at a time, or this many borders.
const batch_size = 128
const border_batch_size = 512

// Finds the layer in which the budget runs out, from the index alone.
pub fn plan(contents: Index, region: Region, budget: Size) -> Plan fails BadRequest {
  floor = if region.is_whole { deepest_possible(contents, budget) } else { 0 }
  var costs = [0; layer_count]
  for part in parallel.map(
    region.runs.chunks(batch_size).list(),
    runs => cost(contents, runs, floor),
  ) {
    for layer in 0..layer_count { costs[layer] += part[layer] }
  }

  if budget < costs[top_layer] { fail :budget_too_small(costs[top_layer]) }
  (lowest, spare) = run_out(costs, budget)
  Plan { lowest, spare }
}

// A drawing of the whole map has each node at least once, so its budget can't go below this layer.
fn deepest_possible(contents: Index, budget: Size) -> Layer {
  run_out(contents.layer_nodes, budget - contents.sides.size).0
}

// Pays for layers from the top down. Returns the one that takes the last of the budget, or else the
// bottom one, and how much is left for it.
fn run_out(costs: [Int; layer_count], budget: Int) -> (Layer, Int) {
  claim terminates

  var spare = budget, lowest = top_layer
  while lowest > 0 and spare > costs[lowest] {
    spare -= costs[lowest]
    lowest -= 1
  }

  (u8(lowest), spare)
}

// Returns how many points each layer adds to these sides, down to `floor`.
simd fn cost(contents: Index, runs: [[Side]], floor: Layer) -> [Int; layer_count] {
  claim terminates

  var costs = [0; layer_count]
  for sides in runs {
    costs[top_layer] += sides.size  // Each side starts with a junction.
    for side in sides {
      for placed in contents.chunks(side.border, floor) {
        costs[placed.chunk.layer] += placed.chunk.count
      }
    }
  }

  costs
}

// Takes the lowest layer's nodes in order, and returns the cutoff at the first that doesn't fit.
// Going on to a cheaper one would be wrong, since a larger budget would then take it away again.
pub fn Plan.spend(self, contents: Index, region: Region, fetched: Fetched) -> Cutoff fails BadFile {
  if @lowest == top_layer { return Cutoff.coarsest() }

  borders = borders_in(contents, region, @lowest)
  batches = borders.chunks(border_batch_size).list()
  candidates = parallel.map(batches, batch => candidates_in(contents, batch, fetched)).flatten()
  if @spare < price_of(candidates) {
    Candidate { rank, border, node, .. } = select(candidates, @spare)
    return Cutoff.before(rank, border, node)
  }

  if @lowest == 0 { Cutoff.after_all() } else { Cutoff.at_tolerance(tree.lowest_rank(@lowest) - 1) }
}

// A border that this many of a region's sides follow.
data Followed { border: u32, sides: Size }

// Returns the region's borders that have nodes in this layer. Each comes once, however many sides
// follow it, or a small request could have billions of candidates.
fn borders_in(contents: Index, region: Region, layer: Layer) -> List<Followed> {
  claim terminates

  var found = List<u32>()
  for sides in region.runs {
    for Side { border, .. } in sides {
      if (contents.borders[border].layers >> layer) & 1 == 1 { found.push(border) }
    }
  }

  numbers.sort_u32s(edit found)
  found.chunks_by(border => border).map(same => Followed { border: same[0], sides: same.size })
}

// A node, which adds `price` points to the answer.
data Candidate { rank: Rank, border: u32, node: u32, price: Size }

fn price_of(candidates: [Candidate]) -> Int { candidates.sum(candidate => Int(candidate.price)) }

// Returns these borders' nodes in the lowest layer. A border is drawn up to its first node that's
// after the cutoff, which is found by a binary search, so ranks that rose could overspend.
simd fn candidates_in(contents: Index, borders: [Followed], fetched: Fetched) -> List<Candidate>
    fails BadFile {
  claim terminates

  var candidates = List<Candidate>()
  for Followed { border, sides } in borders {
    var earlier = 0
    for placed in contents.chunks(border, fetched.lowest) {
      if placed.chunk.layer == fetched.lowest {
        bytes = fetched.bytes_of(placed)
        var previous = ranking.pinned
        for n in 0..placed.chunk.count {
          rank = placed.chunk.rank_of(bytes, n)
          if rank > previous { fail :damaged }
          previous = rank
          candidates.push(Candidate { rank, border, node: u32(earlier + n), price: sides })
        }
      }

      earlier += placed.chunk.count
    }
  }

  candidates
}

// Returns the first candidate that can't be paid for, if they're bought in the order of
// cutoff.stet. It narrows them down by a byte of their ranks at a time, so that few are sorted.
fn select(take candidates: List<Candidate>, spare: Size) -> Candidate {
  require spare < price_of(candidates)
  claim terminates

  var tied = take candidates, left: Int = spare
  width = tied[0].rank.bit_width()
  for done in 0..width by 8 {
    if tied.size <= 16 { break }
    shift = max(width - done - 8, 0)
    var prices = [0; 256], digit = 255
    for candidate in tied { prices[(candidate.rank >> shift) & 255] += candidate.price }
    while left >= prices[digit] {
      left -= prices[digit]
      digit -= 1
    }

    tied.retain(candidate => (candidate.rank >> shift) & 255 == digit)
  }

  tied.sort_by(candidate => (-candidate.rank, candidate.border, candidate.node))
  for candidate in tied {
    if left < candidate.price { return candidate }
    left -= candidate.price
  }

  panic("the candidates cost more than is left")
}
