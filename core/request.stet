// Answers a request, by reading the borders that it needs and joining them into rings.

import parallel
import cpu/simd
import cpu/simd512

import ./borders
import ./budget
import ./cutoff { Cutoff }
import ./group { Edge }
import ./index { BadFile, Index, Region }
import ./reader { Reader }
import ./restoring
import ./shapes { District, Ring }
import ./source { Source }
import ./tracing { Reading, Tracer }

// How much detail a request wants.
pub type Detail =
  // Every ring exactly as it was packed.
  | full

  // No point of the original is farther than this from what's drawn, in the coordinates' units.
  | tolerance(Size)

  // The most important points, up to this many in all of the answer's rings together.
  | budget(Size)

  // The detail that an earlier request's budget reached. It only has a meaning for the same file.
  | reached(Cutoff)

// Why a request can't be answered, though the file is sound.
pub type BadRequest = unknown_district(Text) | budget_too_small(needed: Int)

BadRequest is Shown {
  fn text(self) -> Text {
    match self {
      :unknown_district(name) => "there's no district named {name}"
      :budget_too_small(needed) => "the coarsest drawing of this region has {needed} points"
    }
  }
}

// Returns the numbers of the districts with these names.
pub fn numbers_of(contents: Index, names: [Text]) -> List<u32> fails BadRequest {
  // Names often come in the file's order, and comparing one is quicker than looking it up.
  var next = 0
  names.map(name => {
    is_next = next < contents.names.size and contents.names.key_at(next) == name
    number = if is_next {
      u32(next)
    } else {
      copy contents.names.get(name) else fail BadRequest.unknown_district(name)
    }

    next = Int(number) + 1
    number
  })
}

// Returns the districts with these numbers, and the detail that they reached.
pub fn outlines<S: Source + Owned>(
  file: Reader<S>,
  numbers: [u32],
  detail: Detail,
) -> (List<District>, Detail) fails BadRequest | BadFile | S.Failure {
  contents = file.index
  region = Region {
    runs: numbers.map(number => contents.all_sides_of(number)),
    is_whole: has_all(numbers, contents.names.size),
  }

  settled = if detail is :budget(limit) and contents.full_size(numbers, limit) <= limit {
    Detail.full
  } else {
    detail
  }

  large = max(restoring.least_wave, contents.borders.size)
  if settled is :full and contents.full_size(numbers, large) > large {
    return (restoring.districts(file, numbers, region), :full)
  }

  (reading, reached) = read_for(file, region, settled)
  var starts: List<Int> = [0]
  for i, run in region.runs { starts.push(starts[i] + run.size) }
  districts = in_batches(starts, reading, (start, end) => {
    trace_districts(contents, numbers[start..end], reading, reached is :full)
  })

  (districts, reached)
}

// Whether every number below `count` is among these.
fn has_all(numbers: [u32], count: Size) -> Bool {
  if numbers.size < count { return false }
  var is_there = List.filled(count, false)
  for number in numbers { is_there[number] = true }
  not is_there.has(false)
}

// Returns the rings around the districts with these numbers, and the detail that they reached.
pub fn outer_edge<S: Source + Owned>(
  file: Reader<S>,
  numbers: [u32],
  detail: Detail,
) -> (List<Ring>, Detail) fails BadRequest | BadFile | S.Failure {
  contents = file.index
  edge = group.outer_edge(contents, numbers)
  region = Region { runs: [edge.sides] }
  is_covered = detail is :budget(limit) and contents.ring_size(edge.sides) <= limit
  (reading, reached) = read_for(file, region, if is_covered { :full } else { detail })
  rings = in_batches(
    edge.starts,
    reading,
    (start, end) => trace_rings(contents, edge, start, end, reading),
  )

  (rings, reached)
}

// Also returns the detail that was asked for, or for a budget, the one that it reached. A budget
// has to be one that doesn't cover every point.
fn read_for<S: Source + Owned>(file: Reader<S>, region: Region, detail: Detail) -> (Reading, Detail)
    fails BadRequest | BadFile | S.Failure {
  cutoff = match detail {
    :full => Cutoff.after_all()
    :tolerance(tolerance) => Cutoff.at_tolerance(tolerance)
    :reached(earlier) => earlier
    :budget(limit) => {
      // This cutoff depends on the ranks in the lowest layer, so the reading has to come first.
      plan = budget.plan(file.index, region, limit)
      fetched = file.fetch(region, plan.lowest)
      reached = plan.spend(file.index, region, fetched)
      return (Reading { fetched, cutoff: reached }, :reached(reached))
    }
  }

  (Reading { fetched: file.fetch(region, cutoff.lowest_layer()), cutoff }, detail)
}

// A batch has to have this much work to be worth waking another core. A node that's unpacked
// counts as 1, and a side as `side_work`.
const least_work = 12_000
const side_work = 2
const max_batches = 16

// Divides some items into batches with about as many sides each, and joins what `work` returns for
// them. Item n has the sides from `starts[n]` up to `starts[n + 1]`.
inline fn in_batches<T: Owned>(
  starts: [Int],
  reading: Reading,
  work: pure fn(Int, Int) -> List<T> fails BadFile,
) -> List<T> fails BadFile {
  (items, sides) = (starts.size - 1, starts[starts.size - 1])
  count = min((side_work * sides + reading.fetched.nodes) / least_work, max_batches)
  if count < 2 { return work(0, items) }

  var bounds =
    List.filled_by(count, k => starts.partition_point(start => start < sides * k / count))
  bounds.push(items)
  var all = List<T>()
  all.reserve_exact(items)
  for batch in take parallel.filled_by(bounds.size - 1, k => work(bounds[k], bounds[k + 1])) {
    all.append(batch)
  }

  all
}

simd fn trace_districts(
  contents: Index,
  numbers: [u32],
  reading: Reading,
  is_full: Bool,
) -> List<District> fails BadFile {
  simd.enable_gathers()
  simd512.enable()
  var tracer = Tracer.new(8 * numbers.size)
  numbers.map(number => {
    rings = contents.routes_of(number).map(route => {
      var points = tracer.ring(contents, contents.sides_of(route), reading)
      if is_full {
        points =
          borders.restore(points, route.lead, route.is_closed, contents.repeats[route.repeats])
      }

      Ring { points, is_hole: route.is_hole }
    })

    District { name: contents.names.key_at(number), rings }
  })
}

simd fn trace_rings(
  contents: Index,
  edge: Edge,
  start: Int,
  end: Int,
  reading: Reading,
) -> List<Ring> fails BadFile {
  simd.enable_gathers()
  simd512.enable()
  var tracer = Tracer.new(0)
  List.filled_by(end - start, i => {
    sides = edge.sides[edge.starts[start + i]..edge.starts[start + i + 1]]
    Ring { points: tracer.ring(contents, sides, reading), is_hole: edge.holes[start + i] }
  })
}
