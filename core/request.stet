// Answers a request, by reading the borders that it needs and joining them into rings.

part batching

import parallel
import cpu/simd
import cpu/simd512

import ./borders
import ./budget
import ./cutoff { Cutoff }
import ./drawing { is_in_order, ring_of }
import ./group { Edge }
import ./index { BadFile, Index, Region }
import ./reader { Fetched, Reader }
import ./restoring
import ./shapes { District, Ring }
import ./source { Source }
import ./tracing { Reading, Tracer }

// How much detail a request wants.
pub type Detail =
  // Every ring exactly as it was packed.
  | full

  // No point of the original is farther than this from what's drawn, in the coordinates' units.
  | tolerance(Size)

  // The most important points, up to this many in all of the answer's rings together.
  | budget(Size)

  // The detail that an earlier request's budget reached. It only has a meaning for the same file.
  | reached(Cutoff)

// Whether a request for this detail may be answered with that one.
pub spec fn is_settled(asked: Detail, given: Detail) -> Bool {
  if asked is :budget(_) { given is :full | :reached(_) } else { given == asked }
}

// Where the drawing stops. A budget has no cutoff until it's been spent.
pub spec fn cutoff_of(detail: Detail) -> Cutoff {
  match detail {
    :tolerance(tolerance) => Cutoff.at_tolerance(tolerance)
    :reached(cutoff) => cutoff
    :full | :budget(_) => Cutoff.after_all()
  }
}

// Whether this is the file's drawing of the district with this number.
pub spec fn is_district(
  drawn: District,
  contents: Index,
  trees: [u8],
  cutoff: Cutoff,
  number: Int,
) -> Bool {
  routes = contents.routes_for(number)
  0 <= number < contents.names.size
    and drawn.name == contents.names.key_at(number)
    and drawn.rings.size == routes.size
    and every k in 0..routes.size {
      drawn.rings[k].is_hole == routes[k].is_hole
        and drawn.rings[k].points == ring_of(contents, trees, cutoff, contents.sides_for(routes[k]))
    }
}

// Whether this is the file's drawing of the edge's nth ring.
pub spec fn is_edge_ring(
  drawn: Ring,
  contents: Index,
  trees: [u8],
  cutoff: Cutoff,
  edge: Edge,
  n: Int,
) -> Bool {
  edge.holes.get(n) == drawn.is_hole
    and drawn.points == ring_of(contents, trees, cutoff, edge.sides_for(n))
}

// Why a request can't be answered, though the file is sound.
pub type BadRequest = unknown_district(Text) | budget_too_small(needed: Int)

BadRequest is Shown {
  fn text(self) -> Text {
    match self {
      :unknown_district(name) => "there's no district named {name}"
      :budget_too_small(needed) => "the coarsest drawing of this region has {needed} points"
    }
  }
}

// Returns the numbers of the districts with these names.
pub fn numbers_of(contents: Index, names: [Text]) -> List<u32> fails BadRequest {
  claim fails == names.any(name => not contents.names.has(name))
  claim if succeeds {
    result.size == names.size and every i, number in result {
      number < contents.names.size and contents.names.key_at(number) == names[i]
    }
  }

  // Names often come in the file's order, and comparing one is quicker than looking it up.
  var numbers = List<u32>(), next = 0
  numbers.reserve_exact(names.size)
  for name in names {
    is_next = next < contents.names.size and contents.names.key_at(next) == name
    number = if is_next {
      next
    } else {
      contents.names.position(name) else fail :unknown_district(name)
    }

    numbers.push(u32(number))
    next = number + 1
  }

  numbers
}

// `detail` is the one that was asked for, or for a budget, the one that it reached. Claims speak of
// any file that has the bytes which were `fetched`.
pub data Answer<T: Owned> { items: List<T>, detail: Detail, fetched: ProofOnly<Fetched?> }

// Whether it could have been read from a file with these trees, whose nodes are in order.
pub spec fn Answer.is_from(self, contents: Index, trees: [u8]) -> Bool {
  (if @fetched is some(fetched) { fetched.is_from(trees) }) and is_in_order(contents, trees)
}

// Returns the districts with these numbers.
pub fn outlines<S: Source + Owned>(
  file: Reader<S>,
  numbers: [u32],
  detail: Detail,
) -> Answer<District> fails BadRequest | BadFile | S.Failure {
  claim if succeeds { is_settled(detail, result.detail) }
  claim every trees: List<u8> {
    if succeeds and result.detail is not :full and result.is_from(file.index, trees) {
      result.items.size == numbers.size and every i, number in numbers {
        is_district(result.items[i], file.index, trees, cutoff_of(result.detail), number)
      }
    }
  }

  contents = file.index
  region = Region {
    runs: numbers.map(number => contents.all_sides_of(number)),
    is_whole: has_all(numbers, contents.names.size),
  }

  settled = if detail is :budget(limit) and contents.full_size(numbers, limit) <= limit {
    Detail.full
  } else {
    detail
  }

  large = max(restoring.least_wave, contents.borders.size)
  if settled is :full and contents.full_size(numbers, large) > large {
    return Answer {
      items: restoring.districts(file, numbers, region),
      detail: :full,
      fetched: proof_only(none),
    }
  }

  (reading, reached) = read_for(file, region, settled)
  var starts: List<Int> = [0]
  for i, run in region.runs { starts.push(starts[i] + run.size) }
  items = draw_districts(contents, numbers, starts, reading, reached is :full)
  Answer { items, detail: reached, fetched: proof_only(reading.fetched) }
}

// Whether every number below `count` is among these.
fn has_all(numbers: [u32], count: Size) -> Bool {
  if numbers.size < count { return false }
  var is_there = List.filled(count, false)
  for number in numbers { is_there[number] = true }
  not is_there.has(false)
}

// Returns the rings around the districts with these numbers.
pub fn outer_edge<S: Source + Owned>(
  file: Reader<S>,
  numbers: [u32],
  detail: Detail,
) -> Answer<Ring> fails BadRequest | BadFile | S.Failure {
  claim if succeeds { is_settled(detail, result.detail) }
  claim every trees: List<u8> {
    if succeeds and result.is_from(file.index, trees) {
      edge = group.outer_edge(file.index, numbers)
      result.items.size == edge.starts.size - 1 and every n, ring in result.items {
        is_edge_ring(ring, file.index, trees, cutoff_of(result.detail), edge, n)
      }
    }
  }

  contents = file.index
  edge = group.outer_edge(contents, numbers)
  region = Region { runs: [edge.sides] }
  is_covered = detail is :budget(limit) and contents.ring_size(edge.sides) <= limit
  (reading, reached) = read_for(file, region, if is_covered { :full } else { detail })
  items = draw_rings(contents, edge, reading)
  Answer { items, detail: reached, fetched: proof_only(reading.fetched) }
}

// Also returns the detail that was asked for, or for a budget, the one that it reached. A budget
// has to be one that doesn't cover every point.
fn read_for<S: Source + Owned>(file: Reader<S>, region: Region, detail: Detail) -> (Reading, Detail)
    fails BadRequest | BadFile | S.Failure {
  claim if succeeds and detail is not :budget(_) {
    result.0.fetched.lowest == result.0.cutoff.lowest_layer()
  }

  claim if succeeds {
    is_settled(detail, result.1) and result.0.cutoff == cutoff_of(result.1)
  }

  cutoff = match detail {
    :full => Cutoff.after_all()
    :tolerance(tolerance) => Cutoff.at_tolerance(tolerance)
    :reached(earlier) => earlier
    :budget(limit) => {
      // This cutoff depends on the ranks in the lowest layer, so the reading has to come first.
      plan = budget.plan(file.index, region, limit)
      fetched = file.fetch(region, plan.lowest)
      reached = plan.spend(file.index, region, fetched)
      return (Reading { fetched, cutoff: reached }, :reached(reached))
    }
  }

  (Reading { fetched: file.fetch(region, cutoff.lowest_layer()), cutoff }, detail)
}
