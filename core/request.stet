// Answers a request, by reading the borders that it needs and joining them into rings.

part batching

import parallel
import cpu/simd
import cpu/simd512

import ./asking { BadRequest, Detail, cutoff_of, is_raised, is_settled }
import ./borders
import ./budget
import ./cutoff { Cutoff }
import ./drawing { is_in_order, ring_of }
import ./fitting
import ./group { Edge }
import ./index { BadFile, Index, Region }
import ./reader { Fetched, Reader }
import ./restoring
import ./selection { Selection, specks_in }
import ./settling { Goal }
import ./shapes { District, Ring }
import ./source { Source }
import ./tracing { Reading, Tracer }

// Whether this is the file's drawing of the district with this number.
pub spec fn is_district(
  drawn: District,
  contents: Index,
  trees: [u8],
  cutoff: Cutoff,
  number: Int,
) -> Bool {
  routes = contents.kept_among(contents.routes_for(number), cutoff.speck_size)
  0 <= number < contents.names.size
    and drawn.name == contents.names.key_at(number)
    and drawn.rings.size == routes.size
    and every k in 0..routes.size {
      drawn.rings[k].is_hole == routes[k].is_hole
        and drawn.rings[k].points == ring_of(contents, trees, cutoff, contents.sides_for(routes[k]))
    }
}

// Whether this is the file's drawing of the edge's nth ring.
pub spec fn is_edge_ring(
  drawn: Ring,
  contents: Index,
  trees: [u8],
  cutoff: Cutoff,
  edge: Edge,
  n: Int,
) -> Bool {
  edge.holes.get(n) == drawn.is_hole
    and drawn.points == ring_of(contents, trees, cutoff, edge.sides_for(n))
}

// Returns the numbers of the districts with these names.
pub fn numbers_of(contents: Index, names: [Text]) -> List<u32> fails BadRequest {
  claim fails == names.any(name => not contents.names.has(name))
  claim if succeeds {
    result.size == names.size and every i, number in result {
      number < contents.names.size and contents.names.key_at(number) == names[i]
    }
  }

  // Names often come in the file's order, and comparing one is quicker than looking it up.
  var numbers = List<u32>(), next = 0
  numbers.reserve_exact(names.size)
  for name in names {
    is_next = next < contents.names.size and contents.names.key_at(next) == name
    number = if is_next {
      next
    } else {
      contents.names.position(name) else fail :unknown_district(name)
    }

    numbers.push(u32(number))
    next = number + 1
  }

  numbers
}

// `detail` and `left_out` are as in `Outlines`. Claims speak of any file that has the bytes which
// were `fetched`.
pub data Answer<T: Owned> {
  items: List<T>,
  detail: Detail,
  left_out: Size,
  fetched: ProofOnly<Fetched?>,
}

// Whether it could have been read from a file with these trees, whose nodes are in order.
pub spec fn Answer.is_from(self, contents: Index, trees: [u8]) -> Bool {
  (if @fetched is some(fetched) { fetched.is_from(trees) }) and is_in_order(contents, trees)
}

// Returns the districts with these numbers.
pub fn outlines<S: Source + Owned>(
  file: Reader<S>,
  numbers: [u32],
  detail: Detail,
  speck_size: Size,
  fit: Bool,
) -> Answer<District> fails BadRequest | BadFile | S.Failure {
  claim if succeeds {
    rings = fitting.district_rings(file.index, numbers)
    if fit and detail is :budget(limit) and fitting.needed(file.index, rings, speck_size) > limit {
      fitting.is_fitted(result.detail, file.index, rings, limit)
        and is_raised(detail, speck_size, result.detail)
    } else {
      is_settled(detail, speck_size, result.detail)
    }
  }

  claim if succeeds {
    result.left_out == specks_in(file.index, numbers, cutoff_of(result.detail).speck_size)
  }

  claim every trees: List<u8> {
    if succeeds
        and not cutoff_of(result.detail).is_as_packed
        and result.is_from(file.index, trees) {
      result.items.size == numbers.size and every i, number in numbers {
        is_district(result.items[i], file.index, trees, cutoff_of(result.detail), number)
      }
    }
  }

  goal = settling.settle(file.index, :districts(numbers), detail, speck_size, fit)
  selection = Selection.of(file.index, numbers, goal.speck_size())
  draw_outlines(file, selection, goal).answer(detail, selection.left_out)
}

// Returns the rings around the districts with these numbers.
pub fn outer_edge<S: Source + Owned>(
  file: Reader<S>,
  numbers: [u32],
  detail: Detail,
  speck_size: Size,
  fit: Bool,
) -> Answer<Ring> fails BadRequest | BadFile | S.Failure {
  claim if succeeds {
    rings = fitting.edge_rings(group.outer_edge(file.index, numbers))
    if fit and detail is :budget(limit) and fitting.needed(file.index, rings, speck_size) > limit {
      fitting.is_fitted(result.detail, file.index, rings, limit)
        and is_raised(detail, speck_size, result.detail)
    } else {
      is_settled(detail, speck_size, result.detail)
    }
  }

  claim if succeeds {
    all = group.outer_edge(file.index, numbers)
    kept = all.without_specks(file.index, cutoff_of(result.detail).speck_size)
    result.left_out == all.holes.size - kept.holes.size
  }

  claim every trees: List<u8> {
    if succeeds and result.is_from(file.index, trees) {
      edge = group.outer_edge(file.index, numbers)
        .without_specks(file.index, cutoff_of(result.detail).speck_size)
      result.items.size == edge.starts.size - 1 and every n, ring in result.items {
        is_edge_ring(ring, file.index, trees, cutoff_of(result.detail), edge, n)
      }
    }
  }

  whole = group.outer_edge(file.index, numbers)
  goal = settling.settle(file.index, :edge(whole), detail, speck_size, fit)
  ring_count = whole.holes.size
  edge = whole.without_specks(file.index, goal.speck_size())
  drawn = draw_edge(file, edge, goal)

  // The answer's detail stands for the cutoff that it was drawn at.
  prove cutoff_of(settling.detail_of(drawn.cutoff, detail)) == drawn.cutoff
  drawn.answer(detail, ring_count - edge.holes.size)
}

// What was drawn, and at which cutoff. `fetched` is as in `Answer`.
data Drawn<T: Owned> { items: List<T>, cutoff: Cutoff, fetched: ProofOnly<Fetched?> }

fn Drawn.answer(take self, asked: Detail, left_out: Size) -> Answer<T> {
  detail = settling.detail_of(@cutoff, asked)
  Answer { items: take @items, detail, left_out, fetched: @fetched }
}

// A large request for rings as they were packed is restored in waves. Any other is read at once,
// and traced ring by ring.
fn draw_outlines<S: Source + Owned>(
  file: Reader<S>,
  selection: Selection,
  goal: Goal,
) -> Drawn<District> fails BadRequest | BadFile | S.Failure {
  (numbers, region) = (selection.numbers, selection.region(file.index))
  if goal is :cutoff(cutoff)
      and cutoff.is_as_packed
      and restoring.is_worthwhile(file.index, numbers, cutoff.speck_size) {
    items = restoring.districts(file, numbers, region, cutoff.speck_size)
    return Drawn { items, cutoff, fetched: proof_only(none) }
  }

  reading = read_for(file, region, goal)
  items = districts_in_batches(file.index, numbers, region, reading)
  Drawn { items, cutoff: reading.cutoff, fetched: proof_only(reading.fetched) }
}

fn draw_edge<S: Source + Owned>(file: Reader<S>, edge: Edge, goal: Goal) -> Drawn<Ring>
    fails BadRequest | BadFile | S.Failure {
  reading = read_for(file, Region { runs: [edge.sides] }, goal)
  items = rings_in_batches(file.index, edge, reading)
  Drawn { items, cutoff: reading.cutoff, fetched: proof_only(reading.fetched) }
}

// Reads as much of the region as the goal needs, and finds where a budget runs out.
fn read_for<S: Source + Owned>(file: Reader<S>, region: Region, goal: Goal) -> Reading
    fails BadRequest | BadFile | S.Failure {
  claim if succeeds { result.cutoff.speck_size == goal.speck_size() }
  claim if succeeds and goal is :cutoff(cutoff) {
    result.cutoff == cutoff and result.fetched.lowest == cutoff.lowest_layer()
  }

  match goal {
    :cutoff(cutoff) => Reading { fetched: file.fetch(region, cutoff.lowest_layer()), cutoff }
    :budget(limit, speck_size) => {
      plan = budget.plan(file.index, region, limit)
      fetched = file.fetch(region, plan.lowest)
      cutoff = plan.spend(file.index, region, fetched).with_speck_size(speck_size)
      Reading { fetched, cutoff }
    }
  }
}
