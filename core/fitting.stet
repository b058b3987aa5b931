// Makes a request fit its budget, by leaving out its smallest rings. It only needs the index.

import ./borders { Side }
import ./cutoff { Cutoff }
import ./group { Edge }
import ./index { Index }
import ./request { BadRequest, Detail }
import ./specks
import ./tree { top_layer }

// At this speck size, every ring that can go has gone.
const largest_size = 1 << 32

// Returns the detail at which these districts fit the budget (see `Bill.fit`).
pub fn districts(contents: Index, numbers: [u32], budget: Size, speck_size: Size) -> Detail
    fails BadRequest {
  var bill = Bill {}
  for number in numbers {
    for route in contents.routes_of(number) { bill.add(contents, contents.sides_of(route)) }
  }

  bill.fit(contents, budget, speck_size)
}

// Does the same for a group's edge, which still has all its specks.
pub fn edge(contents: Index, whole: Edge, budget: Size, speck_size: Size) -> Detail
    fails BadRequest {
  var bill = Bill {}
  for n in 0..whole.holes.size {
    bill.add(contents, whole.sides[whole.starts[n]..whole.starts[n + 1]])
  }

  bill.fit(contents, budget, speck_size)
}

// How many points a coarsest drawing has in its rings of each extent (see specks.stet). It doesn't
// list the rings, or a district that's named many times could take any amount of memory.
type Bill { points: Map<u32, Int> = Map() }

fn Bill.add(edit self, contents: Index, sides: [Side]) {
  var points: Int = sides.size  // Each side starts with a junction.
  for side in sides {
    for placed in contents.chunks(side.border, top_layer) { points += placed.chunk.count }
  }

  extent = if contents.extents is some(extents) { extents[sides[0].border] } else { specks.stays }
  @points.get_or_insert(extent, 0) += points
}

// Returns how many points the coarsest drawing has at this speck size.
fn Bill.total(self, speck_size: Size) -> Int {
  var total = 0
  for extent, points in @points {
    if extent == specks.stays or extent >= speck_size { total += points }
  }

  total
}

// Returns the budget itself if it's enough at this speck size. Otherwise it returns the coarsest
// detail, at the smallest size that's enough. What's left over isn't spent, since a larger budget
// would have to take those points away again, to pay for the rings that it brings back.
fn Bill.fit(self, contents: Index, budget: Size, speck_size: Size) -> Detail fails BadRequest {
  if @total(speck_size) <= budget { return :budget(budget) }
  if contents.extents is none { fail :too_old_for_specks }
  least = @total(largest_size)
  if least > budget { fail :budget_too_small(least) }

  var too_small = speck_size, enough: Size = largest_size
  while enough - too_small > 1 {
    middle = (too_small + enough) / 2
    if @total(middle) <= budget { enough = middle } else { too_small = middle }
  }

  :reached(Cutoff.coarsest().with_speck_size(enough))
}
