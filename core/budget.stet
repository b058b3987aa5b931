// Turns a point budget into a cutoff.

import ./cutoff { Cutoff }
import ./index { Index }
import ./ranking { Rank, pinned }
import ./reader { Fetched, Wanted }
import ./request { BadRequest }
import ./tree { Layer, top_layer }

// The layers above `lowest` fit in the budget, and leave `spare` points to spend on that one.
pub data Plan { lowest: Layer, spare: Size }

// Finds the layer in which the budget runs out, from the index alone.
pub fn plan(contents: Index, wanted: [Wanted], budget: Size) -> Plan fails BadRequest {
  var costs = [0; top_layer + 1]
  for Wanted { border, uses } in wanted {
    costs[top_layer] += uses  // Each side starts with a junction.
    for placed in contents.chunks(border, 0) {
      costs[placed.chunk.layer] += uses * placed.chunk.count
    }
  }

  if budget < costs[top_layer] { fail :budget_too_small(costs[top_layer]) }
  var spare = budget, lowest = top_layer
  while lowest > 0 and spare > costs[lowest] {
    spare -= costs[lowest]
    lowest -= 1
  }

  Plan { lowest: u8(lowest), spare }
}

// Takes the lowest layer's nodes in order, and returns the cutoff at the first that doesn't fit.
// Going on to a cheaper one would be wrong, since a larger budget would then take it away again.
pub fn Plan.spend(self, contents: Index, wanted: [Wanted], fetched: Fetched) -> Cutoff {
  var candidates = List<Candidate>()
  for row in 0..wanted.size {
    chunks = contents.chunks(wanted[row].border, @lowest)
    placed = chunks.first_where(each => each.chunk.layer == @lowest) else continue
    chunk = placed.chunk
    earlier = chunks.sum(each => Int(each.chunk.count)) - chunk.count
    for node in 0..chunk.count {
      candidates.push(Candidate {
        rank: chunk.rank_of(fetched.bytes_of(placed), node),
        row: u32(row),
        node: u32(earlier + node),
      })
    }
  }

  // The sort is stable, so ties stay in the order of their borders and nodes.
  candidates.sort_by_int(candidate => pinned - candidate.rank)
  var spare: Int = @spare
  for Candidate { rank, row, node } in candidates {
    spare -= wanted[row].uses
    if spare < 0 { return Cutoff.before(rank, wanted[row].border, node) }
  }

  if @lowest == 0 { Cutoff.after_all() } else { Cutoff.at_tolerance(tree.lowest_rank(@lowest) - 1) }
}

data Candidate { rank: Rank, row: u32, node: u32 }
