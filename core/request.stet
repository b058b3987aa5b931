// Answers a request, by reading the borders that it needs and joining them into rings.

part batching

import parallel
import cpu/simd
import cpu/simd512

import ./asking { BadRequest, Detail, cutoff_of, is_raised, is_settled }
import ./borders { Side }
import ./budget
import ./cutoff { Cutoff }
import ./drawing { is_in_order, ring_of }
import ./fitting
import ./group { Edge }
import ./index { BadFile, Index, Region }
import ./reader { Fetched, Reader }
import ./restoring
import ./settling { Goal }
import ./shapes { District, Ring }
import ./source { Source }
import ./tracing { Reading, Tracer }

// Whether this is the file's drawing of the district with this number.
pub spec fn is_district(
  drawn: District,
  contents: Index,
  trees: [u8],
  cutoff: Cutoff,
  number: Int,
) -> Bool {
  routes = contents.kept_among(contents.routes_for(number), cutoff.speck_size)
  0 <= number < contents.names.size
    and drawn.name == contents.names.key_at(number)
    and drawn.rings.size == routes.size
    and every k in 0..routes.size {
      drawn.rings[k].is_hole == routes[k].is_hole
        and drawn.rings[k].points == ring_of(contents, trees, cutoff, contents.sides_for(routes[k]))
    }
}

// Whether this is the file's drawing of the edge's nth ring.
pub spec fn is_edge_ring(
  drawn: Ring,
  contents: Index,
  trees: [u8],
  cutoff: Cutoff,
  edge: Edge,
  n: Int,
) -> Bool {
  edge.holes.get(n) == drawn.is_hole
    and drawn.points == ring_of(contents, trees, cutoff, edge.sides_for(n))
}

// Returns the numbers of the districts with these names.
pub fn numbers_of(contents: Index, names: [Text]) -> List<u32> fails BadRequest {
  claim fails == names.any(name => not contents.names.has(name))
  claim if succeeds {
    result.size == names.size and every i, number in result {
      number < contents.names.size and contents.names.key_at(number) == names[i]
    }
  }

  // Names often come in the file's order, and comparing one is quicker than looking it up.
  var numbers = List<u32>(), next = 0
  numbers.reserve_exact(names.size)
  for name in names {
    is_next = next < contents.names.size and contents.names.key_at(next) == name
    number = if is_next {
      next
    } else {
      contents.names.position(name) else fail :unknown_district(name)
    }

    numbers.push(u32(number))
    next = number + 1
  }

  numbers
}

// `detail` and `left_out` are as in `Outlines`. Claims speak of any file that has the bytes which
// were `fetched`.
pub data Answer<T: Owned> {
  items: List<T>,
  detail: Detail,
  left_out: Size,
  fetched: ProofOnly<Fetched?>,
}

// Whether it could have been read from a file with these trees, whose nodes are in order.
pub spec fn Answer.is_from(self, contents: Index, trees: [u8]) -> Bool {
  (if @fetched is some(fetched) { fetched.is_from(trees) }) and is_in_order(contents, trees)
}

// How many of these districts' rings are left out at this size.
spec fn specks_in(contents: Index, numbers: [u32], speck_size: Int) -> Int {
  numbers.sum(number => {
    contents.routes_for(number)
      .count(route => contents.leaves_out(contents.sides_for(route), speck_size))
  })
}

// Returns the districts with these numbers.
pub fn outlines<S: Source + Owned>(
  file: Reader<S>,
  numbers: [u32],
  detail: Detail,
  speck_size: Size,
  fit: Bool,
) -> Answer<District> fails BadRequest | BadFile | S.Failure {
  claim if succeeds {
    rings = fitting.district_rings(file.index, numbers)
    if fit and detail is :budget(limit) and fitting.needed(file.index, rings, speck_size) > limit {
      fitting.is_fitted(result.detail, file.index, rings, limit)
        and is_raised(detail, speck_size, result.detail)
    } else {
      is_settled(detail, speck_size, result.detail)
    }
  }

  claim if succeeds {
    result.left_out == specks_in(file.index, numbers, cutoff_of(result.detail).speck_size)
  }

  claim every trees: List<u8> {
    if succeeds
        and not cutoff_of(result.detail).is_as_packed
        and result.is_from(file.index, trees) {
      result.items.size == numbers.size and every i, number in numbers {
        is_district(result.items[i], file.index, trees, cutoff_of(result.detail), number)
      }
    }
  }

  contents = file.index
  goal = settling.settle(contents, :districts(numbers), detail, speck_size, fit)
  size = goal.speck_size()
  left_out = numbers.sum(number => contents.speck_count(number, size))
  prove left_out == specks_in(contents, numbers, size)
  trimmed = sides_without_specks(contents, numbers, size)
  region = Region {
    runs: numbers.map(number => {
      if left_out > 0 and trimmed.get(number) is some(sides) {
        sides[..]
      } else {
        contents.all_sides_of(number)
      }
    }),
    is_whole: left_out == 0 and has_all(numbers, contents.names.size),
  }

  large = max(restoring.least_wave, contents.borders.size)
  if goal is :cutoff(cutoff)
      and cutoff.is_as_packed
      and contents.full_size(numbers, size, large) > large {
    return Answer {
      items: restoring.districts(file, numbers, region, size),
      detail: settling.detail_of(cutoff, detail),
      left_out,
      fetched: proof_only(none),
    }
  }

  reading = read_for(file, region, goal)
  var starts: List<Int> = [0]
  for i, run in region.runs { starts.push(starts[i] + run.size) }
  Answer {
    items: draw_districts(contents, numbers, starts, reading),
    detail: settling.detail_of(reading.cutoff, detail),
    left_out,
    fetched: proof_only(reading.fetched),
  }
}

// Returns the sides that are left to each of these districts that has specks. They're listed once,
// however often it's named, or a small budget could take any amount of memory.
fn sides_without_specks(contents: Index, numbers: [u32], speck_size: Size) -> Map<u32, List<Side>> {
  var trimmed = Map<u32, List<Side>>()
  for number in numbers {
    if contents.speck_count(number, speck_size) == 0 or trimmed.has(number) { continue }
    var sides = List<Side>()
    contents.each_kept(number, speck_size, (_, route) => sides.extend(contents.sides_of(route)))
    trimmed[number] = sides
  }

  trimmed
}

// Whether every number below `count` is among these.
fn has_all(numbers: [u32], count: Size) -> Bool {
  if numbers.size < count { return false }
  var is_there = List.filled(count, false)
  for number in numbers { is_there[number] = true }
  not is_there.has(false)
}

// Returns the rings around the districts with these numbers.
pub fn outer_edge<S: Source + Owned>(
  file: Reader<S>,
  numbers: [u32],
  detail: Detail,
  speck_size: Size,
  fit: Bool,
) -> Answer<Ring> fails BadRequest | BadFile | S.Failure {
  claim if succeeds {
    rings = fitting.edge_rings(group.outer_edge(file.index, numbers))
    if fit and detail is :budget(limit) and fitting.needed(file.index, rings, speck_size) > limit {
      fitting.is_fitted(result.detail, file.index, rings, limit)
        and is_raised(detail, speck_size, result.detail)
    } else {
      is_settled(detail, speck_size, result.detail)
    }
  }

  claim if succeeds {
    all = group.outer_edge(file.index, numbers)
    kept = all.without_specks(file.index, cutoff_of(result.detail).speck_size)
    result.left_out == all.holes.size - kept.holes.size
  }

  claim every trees: List<u8> {
    if succeeds and result.is_from(file.index, trees) {
      edge = group.outer_edge(file.index, numbers)
        .without_specks(file.index, cutoff_of(result.detail).speck_size)
      result.items.size == edge.starts.size - 1 and every n, ring in result.items {
        is_edge_ring(ring, file.index, trees, cutoff_of(result.detail), edge, n)
      }
    }
  }

  contents = file.index
  whole = group.outer_edge(contents, numbers)
  goal = settling.settle(contents, :edge(whole), detail, speck_size, fit)
  ring_count = whole.holes.size
  edge = whole.without_specks(contents, goal.speck_size())
  reading = read_for(file, Region { runs: [edge.sides] }, goal)
  Answer {
    items: draw_rings(contents, edge, reading),
    detail: settling.detail_of(reading.cutoff, detail),
    left_out: ring_count - edge.holes.size,
    fetched: proof_only(reading.fetched),
  }
}

// Reads as much of the region as the goal needs, and finds where a budget runs out.
fn read_for<S: Source + Owned>(file: Reader<S>, region: Region, goal: Goal) -> Reading
    fails BadRequest | BadFile | S.Failure {
  claim if succeeds { result.cutoff.speck_size == goal.speck_size() }
  claim if succeeds and goal is :cutoff(cutoff) {
    result.cutoff == cutoff and result.fetched.lowest == cutoff.lowest_layer()
  }

  match goal {
    :cutoff(cutoff) => Reading { fetched: file.fetch(region, cutoff.lowest_layer()), cutoff }
    :budget(limit, speck_size) => {
      plan = budget.plan(file.index, region, limit)
      fetched = file.fetch(region, plan.lowest)
      cutoff = plan.spend(file.index, region, fetched).with_speck_size(speck_size)
      Reading { fetched, cutoff }
    }
  }
}
