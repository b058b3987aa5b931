// Answers a request, by reading the borders that it needs and joining them into rings.

import ./borders { Side }
import ./cutoff { Cutoff }
import ./index { BadFile, Index, Placed }
import ./shapes { Point }
import ./source { Source }
import ./tree { Layer, Line }

// How much detail a request wants.
pub type Detail =
  // Every ring exactly as it was packed.
  | full

  // No point of the original is farther than this from what's drawn, in the coordinates' units.
  | tolerance(Size)

// An open file, of which only the index is in memory.
pub type Reader<S: Source + Owned> { source: S, pub readonly index: Index, trees_at: Size }

pub fn Reader.open(take source: S) -> Reader<S> fails BadFile | S.Failure {
  size = index.read_header(read_exactly(source, 0, index.header_size))
  bytes = read_exactly(source, index.header_size, size)
  Reader { source, index: index.read_index(bytes), trees_at: index.header_size + size }
}

fn read_exactly<S: Source>(source: S, at: Size, size: Size) -> List<u8> fails BadFile | S.Failure {
  source.read_range(at, size) else fail BadFile.truncated
}

// Returns the points of each ring. Each border is unpacked once, however many rings follow it.
pub fn Reader.draw(self, rings: [[Side]], detail: Detail) -> List<List<Point>>
    fails BadFile | S.Failure {
  wanted = borders_of(rings)
  cutoff = match detail {
    :full => Cutoff.after_all()
    :tolerance(tolerance) => Cutoff.at_tolerance(tolerance)
  }

  fetched = @fetch(wanted, cutoff.lowest_layer())
  lines = unpack(@index, wanted, fetched, cutoff)
  rings.map(sides => join(sides, wanted, lines))
}

// Returns the borders that the rings follow, in order.
fn borders_of(rings: [[Side]]) -> List<Size> {
  var numbers = List<Size>()
  for sides in rings {
    for side in sides { numbers.push(side.border) }
  }

  numbers.sort_by_int(number => number)
  numbers.dedup()
  numbers
}

// A list of lists, stored end to end. The nth is `items[bounds[n]..bounds[n + 1]]`.
type Rows<T: Plain> { items: List<T> = [], bounds: List<Int> = [0] }

fn Rows.row(self, n: Int) -> [T] { @items[@bounds[n]..@bounds[n + 1]] }
fn Rows.end_row(edit self) { @bounds.push(@items.size) }

// `pieces` has a row for each wanted border. A piece's `at` is where its chunk is in `bytes`.
type Fetched { bytes: List<u8>, pieces: Rows<Placed> }

// Returns how many of a border's nodes come before the cutoff. Only the last chunk that was fetched
// can have any that don't.
fn Fetched.nodes_kept(self, row: Int, border: Size, cutoff: Cutoff) -> Size {
  Placed { chunk, at } = @pieces.row(row).last() else return 0
  chunk.start + chunk.count().partition_point(i => {
    cutoff.keeps(chunk.rank_of(@bytes[at..], chunk.start + i), border, chunk.start + i)
  })
}

// Reads the borders' chunks down to the given layer, and nothing else. Chunks that are next to each
// other in the file are read together.
fn Reader.fetch(self, wanted: [Size], lowest: Layer) -> Fetched fails BadFile | S.Failure {
  var pieces = Rows<Placed> {}
  for number in wanted {
    for placed in @index.borders[number].chunks {
      if placed.chunk.layer < lowest { break }
      pieces.items.push(placed)
    }

    pieces.end_row()
  }

  // The borders are in order already, so this puts the pieces in the file's order.
  var order = List.filled_by(pieces.items.size, i => i)
  order.sort_by_int(i => -Int(pieces.items[i].chunk.layer))

  var ranges = List<Range>(), total = 0
  for i in order {
    edit piece = pieces.items[i]
    size = piece.chunk.byte_size()
    if edit ranges.last() is some(range) and range.at + range.size == piece.at {
      range.size += size
    } else {
      ranges.push(Range { at: piece.at, size })
    }

    piece.at = total
    total += size
  }

  var bytes = List<u8>()
  for range in ranges {
    bytes.append(read_exactly(@source, @trees_at + range.at, range.size))
  }

  Fetched { bytes, pieces }
}

type Range { at: Int, size: Int }

// Returns a row of points for each wanted border.
fn unpack(contents: Index, wanted: [Size], fetched: Fetched, cutoff: Cutoff) -> Rows<Point>
    fails BadFile {
  var lines = Rows<Point> {}, line = Line.new()
  for row, number in wanted {
    border = contents.borders[number]
    line.reset(border.start, border.end, fetched.nodes_kept(row, number, cutoff))
    for piece in fetched.pieces.row(row) {
      if not line.refine(piece.chunk, fetched.bytes[piece.at..]) { fail :damaged }
    }

    line.append_to(edit lines.items)
    lines.end_row()
  }

  lines
}

// Each side leaves out its last point, since the next one starts with it.
fn join(sides: [Side], wanted: [Size], lines: Rows<Point>) -> List<Point> {
  paths = sides.map(side => lines.row(wanted.partition_point(number => number < side.border)))
  var ring = List<Point>()
  ring.reserve_exact(paths.sum(path => path.size))
  for i, path in paths {
    start = ring.size
    if sides[i].is_reversed {
      ring.extend(path[1..])
      ring[start..].reverse()
    } else {
      ring.extend(path[..path.size - 1])
    }
  }

  ring
}
