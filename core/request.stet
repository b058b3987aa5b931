// Answers a request, by reading the borders that it needs and joining them into rings.

import ./borders { Side }
import ./budget
import ./cutoff { Cutoff }
import ./index { BadFile, Index, Region }
import ./reader { Fetched, Reader, Rows, Wanted }
import ./shapes { Point }
import ./source { Source }
import ./tree { Line }

// How much detail a request wants.
pub type Detail =
  // Every ring exactly as it was packed.
  | full

  // No point of the original is farther than this from what's drawn, in the coordinates' units.
  | tolerance(Size)

  // The most important points, up to this many in all of the answer's rings together.
  | budget(Size)

  // The detail that an earlier request's budget reached. It only has a meaning for the same file.
  | reached(Cutoff)

// Why a request can't be answered, though the file is sound.
pub type BadRequest = unknown_district(Text) | budget_too_small(needed: Int)

BadRequest is Shown {
  fn text(self) -> Text {
    match self {
      :unknown_district(name) => "there's no district named {name}"
      :budget_too_small(needed) => "the coarsest drawing of this region has {needed} points"
    }
  }
}

// `detail` is the one that was asked for, unless that was a budget.
pub data Drawn { rings: List<List<Point>>, detail: Detail }

// Returns the points of each ring. Each border is unpacked once, however many rings follow it.
// `repeats` is how many points the caller will add at full detail, which a budget has to allow for.
pub fn draw<S: Source + Owned>(
  file: Reader<S>,
  rings: [[Side]],
  region: Region,
  detail: Detail,
  repeats: Size,
) -> Drawn fails BadRequest | BadFile | S.Failure {
  wanted = reader.borders_of(rings)
  (cutoff, given) = match detail {
    :full => (Cutoff.after_all(), detail)
    :tolerance(tolerance) => (Cutoff.at_tolerance(tolerance), detail)
    :reached(earlier) => (earlier, detail)
    :budget(limit) if limit - repeats >= rings.sum(sides => file.index.ring_size(sides)) => {
      (Cutoff.after_all(), Detail.full)
    }
    :budget(limit) => {
      // This cutoff depends on the ranks in the lowest layer, so the reading has to come first.
      plan = budget.plan(file.index, region, limit)
      fetched = file.fetch(region, plan.lowest)
      reached = plan.spend(file.index, region, fetched)
      points = trace_rings(file.index, rings, wanted, fetched, reached)
      return Drawn { rings: points, detail: :reached(reached) }
    }
  }

  fetched = file.fetch(region, cutoff.lowest_layer())
  Drawn { rings: trace_rings(file.index, rings, wanted, fetched, cutoff), detail: given }
}

// Unpacks each wanted border as far as the cutoff, and joins them into the rings.
fn trace_rings(
  contents: Index,
  rings: [[Side]],
  wanted: [Wanted],
  fetched: Fetched,
  cutoff: Cutoff,
) -> List<List<Point>> fails BadFile {
  var lines = Rows<Point> {}, line = Line.new()
  for each in wanted {
    border = contents.borders[each.border]
    chunks = contents.chunks(each.border, fetched.lowest)
    line.reset(border.start, border.end, fetched.nodes_kept(chunks, each.border, cutoff))
    var earlier = 0
    for piece in chunks {
      if not line.refine(piece.chunk, earlier, fetched.bytes_of(piece)) { fail :damaged }
      earlier += piece.chunk.count
    }

    line.append_to(edit lines.items)
    lines.end_row()
  }

  rings.map(sides => join(sides, wanted, lines))
}

// Each side leaves out its last point, since the next one starts with it.
fn join(sides: [Side], wanted: [Wanted], lines: Rows<Point>) -> List<Point> {
  paths = sides.map(side => lines.row(wanted.partition_point(each => each.border < side.border)))
  var ring = List<Point>()
  ring.reserve_exact(paths.sum(path => path.size))
  for i, path in paths {
    start = ring.size
    if sides[i].is_reversed {
      ring.extend(path[1..])
      ring[start..].reverse()
    } else {
      ring.extend(path[..path.size - 1])
    }
  }

  ring
}
