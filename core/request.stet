// Answers a request, by reading the borders that it needs and joining them into rings.

import ./borders { Side }
import ./cutoff { Cutoff }
import ./index { BadFile, Index, Placed }
import ./ranking { Rank, pinned }
import ./shapes { Point }
import ./source { Source }
import ./tree { Layer, Line, top_layer }

// How much detail a request wants.
pub type Detail =
  // Every ring exactly as it was packed.
  | full

  // No point of the original is farther than this from what's drawn, in the coordinates' units.
  | tolerance(Size)

  // The most important points, up to this many in all of the answer's rings together.
  | budget(Size)

  // The detail that an earlier request's budget reached. It only has a meaning for the same file.
  | reached(Cutoff)

// Why a request can't be answered, though the file is sound.
pub type BadRequest = unknown_district(Text) | budget_too_small(needed: Int)

BadRequest is Shown {
  fn text(self) -> Text {
    match self {
      :unknown_district(name) => "there's no district named {name}"
      :budget_too_small(needed) => "the coarsest drawing of this region has {needed} points"
    }
  }
}

// An open file, of which only the index is in memory.
pub type Reader<S: Source + Owned> { source: S, pub readonly index: Index, trees_at: Size }

pub fn Reader.open(take source: S) -> Reader<S> fails BadFile | S.Failure {
  size = index.read_header(read_exactly(source, 0, index.header_size))
  bytes = read_exactly(source, index.header_size, size)
  Reader { source, index: index.read_index(bytes), trees_at: index.header_size + size }
}

fn read_exactly<S: Source>(source: S, at: Size, size: Size) -> List<u8> fails BadFile | S.Failure {
  source.read_range(at, size) else fail BadFile.truncated
}

// `detail` is the one that was asked for, unless that was a budget.
pub data Drawn { rings: List<List<Point>>, detail: Detail }

// Returns the points of each ring. Each border is unpacked once, however many rings follow it.
// `repeats` is how many points the caller will add at full detail, which a budget has to allow for.
pub fn Reader.draw(self, rings: [[Side]], detail: Detail, repeats: Size) -> Drawn
    fails BadRequest | BadFile | S.Failure {
  wanted = borders_of(rings)
  (cutoff, given) = match detail {
    :full => (Cutoff.after_all(), detail)
    :tolerance(tolerance) => (Cutoff.at_tolerance(tolerance), detail)
    :reached(earlier) => (earlier, detail)
    :budget(budget) if budget - repeats >= rings.sum(sides => @index.ring_size(sides)) => {
      (Cutoff.after_all(), Detail.full)
    }
    :budget(budget) => {
      // This cutoff depends on the ranks in the lowest layer, so the reading has to come first.
      plan = plan_budget(@index, wanted, budget)
      fetched = @fetch(wanted, plan.lowest)
      reached = fetched.spend(wanted, plan)
      points = trace_rings(@index, rings, wanted, fetched, reached)
      return Drawn { rings: points, detail: :reached(reached) }
    }
  }

  fetched = @fetch(wanted, cutoff.lowest_layer())
  Drawn { rings: trace_rings(@index, rings, wanted, fetched, cutoff), detail: given }
}

// A border, and how many times the rings follow it.
data Wanted { border: Size, uses: Size }

// Returns the borders that the rings follow, in order.
fn borders_of(rings: [[Side]]) -> List<Wanted> {
  var numbers = List<Size>()
  for sides in rings {
    for side in sides { numbers.push(side.border) }
  }

  numbers.sort_by_int(number => number)
  numbers.chunks_by(number => number).map(run => Wanted { border: run[0], uses: run.size })
}

// The layers above `lowest` fit in the budget, and leave `spare` points to spend on that one.
data Plan { lowest: Layer, spare: Size }

// Finds the layer in which the budget runs out, from the index alone.
fn plan_budget(contents: Index, wanted: [Wanted], budget: Size) -> Plan fails BadRequest {
  var costs = [0; top_layer + 1]
  for Wanted { border, uses } in wanted {
    costs[top_layer] += uses  // Each side starts with a junction.
    for placed in contents.borders[border].chunks {
      costs[placed.chunk.layer] += uses * placed.chunk.count()
    }
  }

  if budget < costs[top_layer] { fail :budget_too_small(costs[top_layer]) }
  var spare = budget, lowest = top_layer
  while lowest > 0 and spare > costs[lowest] {
    spare -= costs[lowest]
    lowest -= 1
  }

  Plan { lowest: u8(lowest), spare }
}

// A list of lists, stored end to end. The nth is `items[bounds[n]..bounds[n + 1]]`.
type Rows<T: Plain> { items: List<T> = [], bounds: List<Int> = [0] }

fn Rows.row(self, n: Int) -> [T] { @items[@bounds[n]..@bounds[n + 1]] }
fn Rows.end_row(edit self) { @bounds.push(@items.size) }

// `pieces` has a row for each wanted border. A piece's `at` is where its chunk is in `bytes`.
type Fetched { bytes: List<u8>, pieces: Rows<Placed> }

// Returns how many of a border's nodes come before the cutoff. Only the last chunk that was fetched
// can have any that don't.
fn Fetched.nodes_kept(self, row: Int, border: Size, cutoff: Cutoff) -> Size {
  Placed { chunk, at } = @pieces.row(row).last() else return 0
  chunk.start + chunk.count().partition_point(i => {
    cutoff.keeps(chunk.rank_of(@bytes[at..], chunk.start + i), border, chunk.start + i)
  })
}

// Takes the lowest layer's nodes in order, and returns the cutoff at the first that doesn't fit.
// Going on to a cheaper one would be wrong, since a larger budget would then take it away again.
fn Fetched.spend(self, wanted: [Wanted], plan: Plan) -> Cutoff {
  var candidates = List<Candidate>()
  for row in 0..wanted.size {
    Placed { chunk, at } = @pieces.row(row).last() else continue
    if chunk.layer != plan.lowest { continue }
    for node in chunk.start..chunk.end {
      candidates.push(Candidate {
        rank: chunk.rank_of(@bytes[at..], node),
        row: u32(row),
        node: u32(node),
      })
    }
  }

  // The sort is stable, so ties stay in the order of their borders and nodes.
  candidates.sort_by_int(candidate => pinned - candidate.rank)
  var spare: Int = plan.spare
  for Candidate { rank, row, node } in candidates {
    spare -= wanted[row].uses
    if spare < 0 { return Cutoff.before(rank, wanted[row].border, node) }
  }

  if plan.lowest == 0 {
    Cutoff.after_all()
  } else {
    Cutoff.at_tolerance(tree.lowest_rank(plan.lowest) - 1)
  }
}

data Candidate { rank: Rank, row: u32, node: u32 }

// Reads the borders' chunks down to the given layer, and nothing else. Chunks that are next to each
// other in the file are read together.
fn Reader.fetch(self, wanted: [Wanted], lowest: Layer) -> Fetched fails BadFile | S.Failure {
  var pieces = Rows<Placed> {}
  for each in wanted {
    for placed in @index.borders[each.border].chunks {
      if placed.chunk.layer < lowest { break }
      pieces.items.push(placed)
    }

    pieces.end_row()
  }

  // The borders are in order already, so this puts the pieces in the file's order.
  var order = List.filled_by(pieces.items.size, i => i)
  order.sort_by_int(i => -Int(pieces.items[i].chunk.layer))

  var ranges = List<Range>(), total = 0
  for i in order {
    edit piece = pieces.items[i]
    size = piece.chunk.byte_size()
    if edit ranges.last() is some(range) and range.at + range.size == piece.at {
      range.size += size
    } else {
      ranges.push(Range { at: piece.at, size })
    }

    piece.at = total
    total += size
  }

  var bytes = List<u8>()
  for range in ranges {
    bytes.append(read_exactly(@source, @trees_at + range.at, range.size))
  }

  Fetched { bytes, pieces }
}

type Range { at: Int, size: Int }

// Unpacks each wanted border as far as the cutoff, and joins them into the rings.
fn trace_rings(
  contents: Index,
  rings: [[Side]],
  wanted: [Wanted],
  fetched: Fetched,
  cutoff: Cutoff,
) -> List<List<Point>> fails BadFile {
  var lines = Rows<Point> {}, line = Line.new()
  for row, each in wanted {
    border = contents.borders[each.border]
    line.reset(border.start, border.end, fetched.nodes_kept(row, each.border, cutoff))
    for piece in fetched.pieces.row(row) {
      if not line.refine(piece.chunk, fetched.bytes[piece.at..]) { fail :damaged }
    }

    line.append_to(edit lines.items)
    lines.end_row()
  }

  rings.map(sides => join(sides, wanted, lines))
}

// Each side leaves out its last point, since the next one starts with it.
fn join(sides: [Side], wanted: [Wanted], lines: Rows<Point>) -> List<Point> {
  paths = sides.map(side => lines.row(wanted.partition_point(each => each.border < side.border)))
  var ring = List<Point>()
  ring.reserve_exact(paths.sum(path => path.size))
  for i, path in paths {
    start = ring.size
    if sides[i].is_reversed {
      ring.extend(path[1..])
      ring[start..].reverse()
    } else {
      ring.extend(path[..path.size - 1])
    }
  }

  ring
}
