// Makes a request fit its budget, by leaving out its smallest rings. It only needs the index.

part proofs/fitting

import ./asking { BadRequest, Detail }
import ./borders { Side }
import ./cutoff { Cutoff }
import ./group { Edge }
import ./index { Index, Placed }
import ./specks
import ./tree { top_layer }

// At this speck size, every ring that can go has gone.
const largest_size = 1 << 32

// How many points a coarsest drawing has in its rings of each extent (see specks.stet). It doesn't
// list the rings, or a district that's named many times could take any amount of memory.
pub type Bill { points: Map<u32, Int> = Map() }
  claim every _, points in @points { points >= 0 }

pub fn Bill.of_districts(contents: Index, numbers: [u32]) -> Bill {
  claim terminates
  claim result.is_for(contents, district_rings(contents, numbers))

  var bill = Bill {}
  for done, number in numbers {
    invariant bill.is_for(contents, district_rings(contents, numbers[..done]))

    spec earlier = district_rings(contents, numbers[..done])
    routes = contents.routes_of(number)
    for k, route in routes {
      invariant bill.is_for(contents, earlier + routes[..k].map(each => contents.sides_for(each)))

      bill.add(contents, contents.sides_of(route))
    }
  }

  bill
}

pub fn Bill.of_edge(contents: Index, edge: Edge) -> Bill {
  claim terminates
  claim result.is_for(contents, edge_rings(edge))

  var bill = Bill {}
  for n in 0..edge.holes.size {
    invariant bill.is_for(contents, edge_rings(edge)[..n])

    bill.add(contents, edge.sides_of(n))
  }

  bill
}

fn Bill.add(edit self, contents: Index, sides: [Side]) {
  claim terminates
  claim every size: Size {
    @at(size) == (old self).at(size) + needed(contents, [sides], size)
  }

  extent = if contents.extents is some(extents) { extents[sides[0].border] } else { specks.stays }
  @points.get_or_insert(extent, 0) += coarsest_size(contents, sides)
}

fn coarsest_size(contents: Index, sides: [Side]) -> Int {
  claim terminates
  claim result == least_points(contents, sides)

  var points = 0
  for done, side in sides {
    invariant points == least_points(contents, sides[..done])

    // Each side starts with a junction, and the top layer has the points that are pinned.
    var top = contents.chunks(side.border, top_layer)
    points += if top.next() is some(placed) { 1 + Int(placed.chunk.count) } else { 1 }
  }

  points
}

// Returns how many points the coarsest drawing has at this speck size.
fn Bill.total(self, speck_size: Size) -> Int {
  claim result == @at(speck_size)

  var total = 0
  for extent, points in @points {
    if extent == specks.stays or extent >= speck_size { total += points }
  }

  total
}

// Returns the smallest speck size, from the given one up, at which the budget is enough for the
// coarsest drawing.
pub fn Bill.fit(self, contents: Index, budget: Size, speck_size: Size) -> Size fails BadRequest {
  claim terminates
  claim if @at(speck_size) <= budget {
    succeeds and result == speck_size
  } else if contents.extents is none {
    fails :too_old_for_specks
  } else if succeeds {
    result > speck_size
      and @at(result) <= budget
      and every smaller in 0..result { @at(smaller) > budget }
  } else {
    // No size is enough, and the budget that it names is the least that one of them needs.
    fails :budget_too_small(least)
      and least > budget
      and least == @at(largest_size)
      and every size: Size { @at(size) >= least }
  }

  if @total(speck_size) <= budget { return speck_size }
  if contents.extents is none { fail :too_old_for_specks }
  least = @total(largest_size)
  if least > budget { fail :budget_too_small(least) }

  var too_small = speck_size, enough: Size = largest_size
  while enough - too_small > 1 {
    middle = (too_small + enough) / 2
    if @total(middle) <= budget { enough = middle } else { too_small = middle }
  }

  enough
}
