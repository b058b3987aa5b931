// Traces a request's rings, on several cores if there are many.

part of request

// A batch has to have this much work to be worth waking another core. A node that's decoded
// counts as 1, and a side as `side_work`.
const least_work = 12_000
const side_work = 2
const max_batches = 16

// Divides some items into batches with about as many sides each, and returns the batches' bounds.
// Item n has the sides from `starts[n]` up to `starts[n + 1]`. It returns none if one batch will
// do.
fn batches_of(starts: [Int], reading: Reading) -> List<Int>? {
  claim if result is some(bounds) {
    bounds.size >= 2 and bounds[0] == 0 and bounds[bounds.size - 1] == starts.size - 1
  }

  (items, sides) = (starts.size - 1, starts[starts.size - 1])
  count = min((side_work * sides + reading.fetched.nodes) / least_work, max_batches)
  if count < 2 { return none }

  var bounds: List<Int> = [0]
  for k in 1..count {
    bounds.push(starts.partition_point(start => start < sides * k / count))
  }

  bounds.push(items)
  bounds
}

// Returns what `trace_districts` would, on several cores if there's enough to do. `region` has a
// run of sides for each number.
fn districts_in_batches(
  contents: Index,
  numbers: [u32],
  region: Region,
  reading: Reading,
) -> List<District> fails BadFile {
  require region.runs.size == numbers.size
  claim if succeeds { result.size == numbers.size }
  claim if succeeds and not reading.cutoff.is_as_packed {
    are_districts(result, contents, reading, numbers)
  }

  var starts: List<Int> = [0]
  for i, run in region.runs { starts.push(starts[i] + run.size) }
  bounds = batches_of(starts, reading) else return trace_districts(contents, numbers, reading)
  var batches = parallel.filled_by(bounds.size - 1, k => {
    some(trace_districts(contents, numbers[bounds[k]..bounds[k + 1]], reading)) catch _ { none }
  })

  spec all = batches
  var districts = List<District>()
  districts.reserve_exact(numbers.size)
  for k, batch in take batches {
    invariant districts.size == bounds[k]

    districts.append(batch else fail :damaged)
  }

  districts
}

// Does the same for `trace_rings`.
fn rings_in_batches(contents: Index, edge: Edge, reading: Reading) -> List<Ring> fails BadFile {
  claim if succeeds {
    result.size == edge.starts.size - 1 and are_edge_rings(result, contents, reading, edge, 0)
  }

  count = edge.starts.size - 1
  bounds =
    batches_of(edge.starts, reading) else return trace_rings(contents, edge, 0, count, reading)
  var batches = parallel.filled_by(bounds.size - 1, k => {
    some(trace_rings(contents, edge, bounds[k], bounds[k + 1], reading)) catch _ { none }
  })

  var rings = List<Ring>()
  rings.reserve_exact(count)
  for k, batch in take batches {
    invariant rings.size == bounds[k] and are_edge_rings(rings, contents, reading, edge, 0)

    rings.append(batch else fail :damaged)
  }

  rings
}

simd fn trace_districts(contents: Index, numbers: [u32], reading: Reading) -> List<District>
    fails BadFile {
  claim terminates
  claim if succeeds { result.size == numbers.size }
  claim if succeeds and not reading.cutoff.is_as_packed {
    are_districts(result, contents, reading, numbers)
  }

  simd.enable_gathers()
  simd512.enable()
  var tracer = Tracer.new(8 * numbers.size), districts = List<District>()
  districts.reserve_exact(numbers.size)
  for number in numbers {
    // A border that's copied from an earlier district was drawn from the same reading.
    invariant tracer.suits(contents, reading)

    districts.push(trace_district(edit tracer, contents, number, reading))
  }

  districts
}

spec fn are_districts(
  drawn: [District],
  contents: Index,
  reading: Reading,
  numbers: [u32],
) -> Bool {
  drawn.size <= numbers.size and every trees: List<u8> {
    if reading.is_from(contents, trees) {
      every i in 0..drawn.size {
        is_district(drawn[i], contents, trees, reading.cutoff, numbers[i])
      }
    }
  }
}

inline fn trace_district(
  edit tracer: Tracer,
  contents: Index,
  number: u32,
  reading: Reading,
) -> District fails BadFile {
  proved require tracer.suits(contents, reading)
  claim if succeeds { tracer.suits(contents, reading) }
  claim every trees: List<u8> {
    if succeeds and not reading.cutoff.is_as_packed and reading.is_from(contents, trees) {
      is_district(result, contents, trees, reading.cutoff, number)
    }
  }

  (routes, speck_size) = (contents.routes_of(number), reading.cutoff.speck_size)
  var rings = List<Ring>()
  rings.reserve_exact(routes.size - contents.speck_count(number, speck_size))
  spec var kept: [index.Route] = []
  for done, route in routes {
    invariant tracer.suits(contents, reading) and rings.size == kept.size
    invariant kept == contents.kept_among(routes[..done], speck_size)
    invariant every trees: List<u8> {
      if not reading.cutoff.is_as_packed and reading.is_from(contents, trees) {
        every k in 0..kept.size {
          rings[k].is_hole == kept[k].is_hole
            and rings[k].points
              == ring_of(contents, trees, reading.cutoff, contents.sides_for(kept[k]))
        }
      }
    }

    sides = contents.sides_of(route)
    if contents.is_speck(sides, speck_size) { continue }
    var points = tracer.ring(contents, sides, reading)
    if reading.cutoff.is_as_packed {
      points = borders.restore(points, route.lead, route.is_closed, contents.repeats[route.repeats])
    }

    rings.push(Ring { points, is_hole: route.is_hole })
    spec kept = kept + [route]
  }

  District { name: contents.names.key_at(number), rings }
}

simd fn trace_rings(
  contents: Index,
  edge: Edge,
  start: Int,
  end: Int,
  reading: Reading,
) -> List<Ring> fails BadFile {
  require start <= end
  claim terminates
  claim if succeeds {
    result.size == end - start and are_edge_rings(result, contents, reading, edge, start)
  }

  simd.enable_gathers()
  simd512.enable()
  var tracer = Tracer.new(0), rings = List<Ring>()
  rings.reserve_exact(end - start)
  for n in start..end {
    points = tracer.ring(contents, edge.sides_of(n), reading)
    rings.push(Ring { points, is_hole: edge.holes[n] })
  }

  rings
}

spec fn are_edge_rings(
  drawn: [Ring],
  contents: Index,
  reading: Reading,
  edge: Edge,
  start: Int,
) -> Bool {
  every trees: List<u8> {
    if reading.is_from(contents, trees) {
      every i in 0..drawn.size {
        is_edge_ring(drawn[i], contents, trees, reading.cutoff, edge, start + i)
      }
    }
  }
}
