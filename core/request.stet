// Answers a request, by reading the borders that it needs and joining them into rings.

part batching

import parallel
import cpu/simd
import cpu/simd512

import ./asking { BadRequest, Detail, cutoff_of, is_raised, is_settled, speck_size_of }
import ./borders { Side }
import ./budget
import ./cutoff { Cutoff }
import ./drawing { is_in_order, ring_of }
import ./fitting { Bill }
import ./group { Edge }
import ./index { BadFile, Index, Region }
import ./reader { Fetched, Reader }
import ./restoring
import ./shapes { District, Ring }
import ./source { Source }
import ./tracing { Reading, Tracer }

// Whether the rings that are drawn come back exactly as they were packed.
fn is_as_packed(detail: Detail) -> Bool {
  detail is :full or (detail is :reached(cutoff) and cutoff.is_as_packed)
}

// Whether this is the file's drawing of the district with this number.
pub spec fn is_district(
  drawn: District,
  contents: Index,
  trees: [u8],
  cutoff: Cutoff,
  number: Int,
) -> Bool {
  routes = contents.kept_among(contents.routes_for(number), cutoff.speck_size)
  0 <= number < contents.names.size
    and drawn.name == contents.names.key_at(number)
    and drawn.rings.size == routes.size
    and every k in 0..routes.size {
      drawn.rings[k].is_hole == routes[k].is_hole
        and drawn.rings[k].points == ring_of(contents, trees, cutoff, contents.sides_for(routes[k]))
    }
}

// Whether this is the file's drawing of the edge's nth ring.
pub spec fn is_edge_ring(
  drawn: Ring,
  contents: Index,
  trees: [u8],
  cutoff: Cutoff,
  edge: Edge,
  n: Int,
) -> Bool {
  edge.holes.get(n) == drawn.is_hole
    and drawn.points == ring_of(contents, trees, cutoff, edge.sides_for(n))
}

// Returns the numbers of the districts with these names.
pub fn numbers_of(contents: Index, names: [Text]) -> List<u32> fails BadRequest {
  claim fails == names.any(name => not contents.names.has(name))
  claim if succeeds {
    result.size == names.size and every i, number in result {
      number < contents.names.size and contents.names.key_at(number) == names[i]
    }
  }

  // Names often come in the file's order, and comparing one is quicker than looking it up.
  var numbers = List<u32>(), next = 0
  numbers.reserve_exact(names.size)
  for name in names {
    is_next = next < contents.names.size and contents.names.key_at(next) == name
    number = if is_next {
      next
    } else {
      contents.names.position(name) else fail :unknown_district(name)
    }

    numbers.push(u32(number))
    next = number + 1
  }

  numbers
}

// `detail` and `left_out` are as in `Outlines`. Claims speak of any file that has the bytes which
// were `fetched`.
pub data Answer<T: Owned> {
  items: List<T>,
  detail: Detail,
  left_out: Size,
  fetched: ProofOnly<Fetched?>,
}

// Whether it could have been read from a file with these trees, whose nodes are in order.
pub spec fn Answer.is_from(self, contents: Index, trees: [u8]) -> Bool {
  (if @fetched is some(fetched) { fetched.is_from(trees) }) and is_in_order(contents, trees)
}

// How many of these districts' rings are left out at this size.
spec fn specks_in(contents: Index, numbers: [u32], speck_size: Int) -> Int {
  numbers.sum(number => {
    contents.routes_for(number)
      .count(route => contents.leaves_out(contents.sides_for(route), speck_size))
  })
}

// Returns the districts with these numbers.
pub fn outlines<S: Source + Owned>(
  file: Reader<S>,
  numbers: [u32],
  detail: Detail,
  speck_size: Size,
  fit: Bool,
) -> Answer<District> fails BadRequest | BadFile | S.Failure {
  claim if succeeds {
    rings = fitting.district_rings(file.index, numbers)
    if fit and detail is :budget(limit) and fitting.needed(file.index, rings, speck_size) > limit {
      fitting.is_fitted(result.detail, file.index, rings, limit)
        and is_raised(detail, speck_size, result.detail)
    } else {
      is_settled(detail, speck_size, result.detail)
    }
  }

  claim if succeeds {
    result.left_out == specks_in(file.index, numbers, cutoff_of(result.detail).speck_size)
  }

  claim every trees: List<u8> {
    if succeeds
        and result.detail is not :full
        and not cutoff_of(result.detail).is_as_packed
        and result.is_from(file.index, trees) {
      result.items.size == numbers.size and every i, number in numbers {
        is_district(result.items[i], file.index, trees, cutoff_of(result.detail), number)
      }
    }
  }

  contents = file.index
  wanted = if fit and detail is :budget(limit) {
    Bill.of_districts(contents, numbers).fit(contents, limit, speck_size)
  } else {
    detail
  }

  size = size_to_apply(contents, wanted, speck_size)
  left_out = numbers.sum(number => contents.speck_count(number, size))
  prove left_out == specks_in(contents, numbers, size)
  trimmed = sides_without_specks(contents, numbers, size)
  region = Region {
    runs: numbers.map(number => {
      if left_out > 0 and trimmed.get(number) is some(sides) {
        sides[..]
      } else {
        contents.all_sides_of(number)
      }
    }),
    is_whole: left_out == 0 and has_all(numbers, contents.names.size),
  }

  is_covered = wanted is :budget(limit) and contents.full_size(numbers, size, limit) <= limit
  settled = settle(wanted, size, is_covered)
  large = max(restoring.least_wave, contents.borders.size)
  if is_as_packed(settled) and contents.full_size(numbers, size, large) > large {
    return Answer {
      items: restoring.districts(file, numbers, region, size),
      detail: settled,
      left_out,
      fetched: proof_only(none),
    }
  }

  (reading, reached) = read_for(file, region, settled, size)
  var starts: List<Int> = [0]
  for i, run in region.runs { starts.push(starts[i] + run.size) }
  items = draw_districts(contents, numbers, starts, reading, is_as_packed(reached))
  Answer { items, detail: reached, left_out, fetched: proof_only(reading.fetched) }
}

// Full detail has no speck size, and an earlier answer's detail keeps the one that it has.
fn size_to_apply(contents: Index, detail: Detail, speck_size: Size) -> Size fails BadRequest {
  claim fails == (speck_size_of(detail, speck_size) > 0 and contents.extents is none)
  claim if succeeds { result == speck_size_of(detail, speck_size) }

  size = match detail {
    :full => 0
    :reached(earlier) if earlier.speck_size > 0 => earlier.speck_size
    :tolerance(_) | :budget(_) | :reached(_) => speck_size
  }

  if size > 0 and contents.extents is none { fail :too_old_for_specks }
  size
}

// Returns the detail of the answer, or else a budget that has yet to be spent. `is_covered` is
// whether it's a budget that's enough for every point that stays.
fn settle(detail: Detail, speck_size: Size, is_covered: Bool) -> Detail {
  if speck_size == 0 {
    return if is_covered { :full } else { detail }
  }

  cutoff = match detail {
    :tolerance(tolerance) => Cutoff.at_tolerance(tolerance)
    :reached(earlier) => earlier
    :budget(_) if is_covered => Cutoff.as_packed()
    :budget(_) | :full => return detail
  }

  :reached(cutoff.with_speck_size(speck_size))
}

// Returns the sides that are left to each of these districts that has specks. They're listed once,
// however often it's named, or a small budget could take any amount of memory.
fn sides_without_specks(contents: Index, numbers: [u32], speck_size: Size) -> Map<u32, List<Side>> {
  var trimmed = Map<u32, List<Side>>()
  for number in numbers {
    if contents.speck_count(number, speck_size) == 0 or trimmed.has(number) { continue }
    var sides = List<Side>()
    contents.each_kept(number, speck_size, (_, route) => sides.extend(contents.sides_of(route)))
    trimmed[number] = sides
  }

  trimmed
}

// Whether every number below `count` is among these.
fn has_all(numbers: [u32], count: Size) -> Bool {
  if numbers.size < count { return false }
  var is_there = List.filled(count, false)
  for number in numbers { is_there[number] = true }
  not is_there.has(false)
}

// Returns the rings around the districts with these numbers.
pub fn outer_edge<S: Source + Owned>(
  file: Reader<S>,
  numbers: [u32],
  detail: Detail,
  speck_size: Size,
  fit: Bool,
) -> Answer<Ring> fails BadRequest | BadFile | S.Failure {
  claim if succeeds {
    rings = fitting.edge_rings(group.outer_edge(file.index, numbers))
    if fit and detail is :budget(limit) and fitting.needed(file.index, rings, speck_size) > limit {
      fitting.is_fitted(result.detail, file.index, rings, limit)
        and is_raised(detail, speck_size, result.detail)
    } else {
      is_settled(detail, speck_size, result.detail)
    }
  }

  claim if succeeds {
    all = group.outer_edge(file.index, numbers)
    kept = all.without_specks(file.index, cutoff_of(result.detail).speck_size)
    result.left_out == all.holes.size - kept.holes.size
  }

  claim every trees: List<u8> {
    if succeeds and result.is_from(file.index, trees) {
      edge = group.outer_edge(file.index, numbers)
        .without_specks(file.index, cutoff_of(result.detail).speck_size)
      result.items.size == edge.starts.size - 1 and every n, ring in result.items {
        is_edge_ring(ring, file.index, trees, cutoff_of(result.detail), edge, n)
      }
    }
  }

  contents = file.index
  whole = group.outer_edge(contents, numbers)
  wanted = if fit and detail is :budget(limit) {
    Bill.of_edge(contents, whole).fit(contents, limit, speck_size)
  } else {
    detail
  }

  size = size_to_apply(contents, wanted, speck_size)
  ring_count = whole.holes.size
  edge = whole.without_specks(contents, size)
  region = Region { runs: [edge.sides] }
  is_covered = wanted is :budget(limit) and contents.ring_size(edge.sides) <= limit
  (reading, reached) = read_for(file, region, settle(wanted, size, is_covered), size)
  items = draw_rings(contents, edge, reading)
  left_out = ring_count - edge.holes.size
  Answer { items, detail: reached, left_out, fetched: proof_only(reading.fetched) }
}

// `detail` is what `settle` gave. That's returned too, or for a budget, the one that it reached at
// this speck size.
fn read_for<S: Source + Owned>(
  file: Reader<S>,
  region: Region,
  detail: Detail,
  speck_size: Size,
) -> (Reading, Detail) fails BadRequest | BadFile | S.Failure {
  claim if succeeds and detail is not :budget(_) {
    result.0.fetched.lowest == result.0.cutoff.lowest_layer()
  }

  claim if succeeds { result.0.cutoff == cutoff_of(result.1) }
  claim if succeeds {
    if detail is :budget(_) { is_settled(detail, speck_size, result.1) } else { result.1 == detail }
  }

  cutoff = match detail {
    :full => Cutoff.after_all()
    :tolerance(tolerance) => Cutoff.at_tolerance(tolerance)
    :reached(earlier) => earlier
    :budget(limit) => {
      // This cutoff depends on the ranks in the lowest layer, so the reading has to come first.
      plan = budget.plan(file.index, region, limit)
      fetched = file.fetch(region, plan.lowest)
      reached = plan.spend(file.index, region, fetched).with_speck_size(speck_size)
      return (Reading { fetched, cutoff: reached }, :reached(reached))
    }
  }

  (Reading { fetched: file.fetch(region, cutoff.lowest_layer()), cutoff }, detail)
}
