// Reads the parts of a file that a request needs.

import ./borders { Side }
import ./cutoff { Cutoff }
import ./index { BadFile, Index, Placed }
import ./source { Source }
import ./tree { Layer }

// An open file, of which only the index is in memory.
pub type Reader<S: Source + Owned> { source: S, pub readonly index: Index, trees_at: Size }

pub fn Reader.open(take source: S) -> Reader<S> fails BadFile | S.Failure {
  size = index.read_header(read_exactly(source, 0, index.header_size))
  bytes = read_exactly(source, index.header_size, size)
  Reader { source, index: index.read_index(bytes), trees_at: index.header_size + size }
}

fn read_exactly<S: Source>(source: S, at: Size, size: Size) -> List<u8> fails BadFile | S.Failure {
  source.read_range(at, size) else fail BadFile.truncated
}

// A border, and how many times the rings follow it.
pub data Wanted { border: Size, uses: Size }

// Returns the borders that the rings follow, in order.
pub fn borders_of(rings: [[Side]]) -> List<Wanted> {
  var numbers = List<Size>()
  for sides in rings {
    for side in sides { numbers.push(side.border) }
  }

  numbers.sort_by_int(number => number)
  numbers.chunks_by(number => number).map(run => Wanted { border: run[0], uses: run.size })
}

// A list of lists, stored end to end. The nth is `items[bounds[n]..bounds[n + 1]]`.
pub data Rows<T: Plain> { items: List<T> = [], bounds: List<Int> = [0] }

pub fn Rows.row(self, n: Int) -> [T] { @items[@bounds[n]..@bounds[n + 1]] }
pub fn Rows.end_row(edit self) { @bounds.push(@items.size) }

// `pieces` has a row for each wanted border. A piece's `at` is where its chunk is in `bytes`.
pub data Fetched { bytes: List<u8>, pieces: Rows<Placed> }

// Returns how many of a border's nodes come before the cutoff. Only the last chunk that was fetched
// can have any that don't.
pub fn Fetched.nodes_kept(self, row: Int, border: Size, cutoff: Cutoff) -> Size {
  Placed { chunk, at } = @pieces.row(row).last() else return 0
  chunk.start + chunk.count().partition_point(i => {
    cutoff.keeps(chunk.rank_of(@bytes[at..], chunk.start + i), border, chunk.start + i)
  })
}

// Reads the borders' chunks down to the given layer, and nothing else. Chunks that are next to each
// other in the file are read together.
pub fn Reader.fetch(self, wanted: [Wanted], lowest: Layer) -> Fetched fails BadFile | S.Failure {
  var pieces = Rows<Placed> {}
  for each in wanted {
    for placed in @index.borders[each.border].chunks {
      if placed.chunk.layer < lowest { break }
      pieces.items.push(placed)
    }

    pieces.end_row()
  }

  // The borders are in order already, so this puts the pieces in the file's order.
  var order = List.filled_by(pieces.items.size, i => i)
  order.sort_by_int(i => -Int(pieces.items[i].chunk.layer))

  var ranges = List<Range>(), total = 0
  for i in order {
    edit piece = pieces.items[i]
    size = piece.chunk.byte_size()
    if edit ranges.last() is some(range) and range.at + range.size == piece.at {
      range.size += size
    } else {
      ranges.push(Range { at: piece.at, size })
    }

    piece.at = total
    total += size
  }

  var bytes = List<u8>()
  for range in ranges {
    bytes.append(read_exactly(@source, @trees_at + range.at, range.size))
  }

  Fetched { bytes, pieces }
}

type Range { at: Int, size: Int }
