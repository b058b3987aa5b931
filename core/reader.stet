// Reads the parts of a file that a request needs.

import ./index { BadFile, Index, Placed, Region }
import ./opening
import ./source { Job, Source }
import ./tree { Layer, layer_count }

// An open file, of which only the index is in memory.
pub type Reader<S: Source + Owned> {
  source: S,
  pub readonly page_size: Size,
  pub readonly index: Index,
  trees_at: Size,
}
  claim @index.bounds.size == @index.names.size

pub fn Reader.open(take source: S, page_size: Size?) -> Reader<S> fails BadFile | S.Failure {
  claim if succeeds { result.page_size == (page_size else S.page_size) }

  header = opening.read_header(read_exactly(source, 0, index.header_size))
  bytes = read_exactly(source, index.header_size, header.index_size)
  Reader {
    source,
    page_size: page_size else S.page_size,
    index: opening.read_index(bytes, header.has_specks),
    trees_at: index.header_size + header.index_size,
  }
}

fn read_exactly<S: Source>(source: S, at: Size, size: Size) -> List<u8> fails BadFile | S.Failure {
  whole(source.read_range(at, size), size)
}

// A source that returns too few bytes has ended early, as an HTTP response may.
fn whole(take found: List<u8>?, size: Size) -> List<u8> fails BadFile {
  claim if succeeds { result.size == size }

  var bytes = take found else fail :truncated
  if bytes.size < size { fail :truncated }
  bytes.truncate(size)
  bytes
}

// The bytes of one read. `at` counts from the end of the index.
data Part { at: Int, bytes: List<u8> }

// The chunks that a request needs, down to the layer `lowest`, with about `nodes` nodes. The parts
// are in the file's order, and `first_parts` says where each layer begins among them.
pub type Fetched {
  pub readonly lowest: Layer,
  pub readonly nodes: Int,
  parts: List<Part>,
  first_parts: [u32; layer_count],
}

// Whether all that was read is what these bytes, which follow the index, have there.
pub spec fn Fetched.is_from(self, trees: [u8]) -> Bool {
  every part in @parts { appears_at(trees, part.bytes, part.at) }
}

// Returns bytes that begin with this chunk, which has to be one that was fetched.
pub inline fn Fetched.bytes_of(self, placed: Placed) -> [u8] {
  claim result.size >= placed.chunk.byte_size()
  claim every trees: List<u8> {
    if @is_from(trees) { appears_at(trees, result, placed.at) }
  }

  var number: Int = @first_parts[placed.chunk.layer]
  if placed.at - @parts[number].at >= @parts[number].bytes.size {
    number = @parts.partition_point(part => part.at <= placed.at) - 1
  }

  bytes = @parts[number].bytes[placed.at - @parts[number].at..]
  if bytes.size < placed.chunk.byte_size() { panic("a chunk is read whole") }
  bytes
}

// What has to be read for a region. `reads` has each part's `at` and size.
pub type Order {
  lowest: Layer,
  nodes: Int,
  reads: List<(Size, Size)>,
  first_parts: [u32; layer_count],
}

// Whether a page that started at this byte would have part of a chunk that the region needs. For
// the whole map, that's any byte before the end of a layer that it needs.
spec fn is_needed(
  contents: Index,
  region: Region,
  lowest: Layer,
  page_size: Int,
  page: Int,
) -> Bool {
  if region.is_whole {
    return any layer in Int(lowest)..layer_count { page < contents.layer_ends[layer] }
  }

  any sides in region.runs {
    any side in sides {
      any placed in contents.all_chunks(side.border) {
        placed.chunk.layer >= lowest
          and placed.at - page_size < page < placed.at + placed.chunk.byte_size()
      }
    }
  }
}

// Whether these bytes touch only such pages, wherever the pages start.
spec fn is_lean(
  contents: Index,
  region: Region,
  lowest: Layer,
  page_size: Int,
  start: Int,
  end: Int,
) -> Bool {
  start < end and every page in start - page_size + 1..end {
    is_needed(contents, region, lowest, page_size, page)
  }
}

// Works out where the chunks of the region's borders are, down to the given layer.
pub fn order_for(contents: Index, region: Region, lowest: Layer, page_size: Size) -> Order {
  claim terminates
  claim result.lowest == lowest
  claim every read in result.reads {
    is_lean(contents, region, lowest, page_size, read.0, read.0 + read.1)
  }

  (found, nodes) = if region.is_whole {
    whole_layers(contents, lowest)
  } else {
    chunk_ranges(contents, region, lowest, page_size)
  }

  var ranges = take found
  ranges.sort_by_int(range => range.start)

  var reads = List<(Size, Size)>(), first_parts = [u32.max_value(); layer_count], next = 0
  while ranges.get(next) is some(first) {
    invariant every read in reads {
      is_lean(contents, region, lowest, page_size, read.0, read.0 + read.1)
    }

    decreases ranges.size - next

    var joined = copy first
    spec start = next
    while ranges.get(next) is some(range) and joined.absorb(range, page_size) {
      invariant start < next or (start == next and joined == first)

      first_parts[range.layer] = min(first_parts[range.layer], u32(reads.size))
      next += 1
    }

    reads.push((joined.start, joined.end - joined.start))
  }

  Order { lowest, nodes, reads, first_parts }
}

// These two return ranges that cover the chunks, in any order, and how many nodes those have.
fn whole_layers(contents: Index, lowest: Layer) -> (List<Range>, Int) {
  claim every range in result.0 {
    range.start < range.end
      and lowest <= range.layer
      and range.end == contents.layer_ends[range.layer]
  }

  var ranges = List<Range>(), start = 0
  for layer in reverse Int(lowest)..layer_count {
    end = contents.layer_ends[layer]
    if start < end { ranges.push(Range { start, end, layer: u8(layer) }) }
    start = end
  }

  (ranges, contents.layer_nodes[lowest..].sum())
}

// Borders that are drawn one after another tend to be close in the file, so most chunks join the
// range that their layer had last.
simd fn chunk_ranges(
  contents: Index,
  region: Region,
  lowest: Layer,
  page_size: Size,
) -> (List<Range>, Int) {
  require not region.is_whole
  claim every range in result.0 {
    is_lean(contents, region, lowest, page_size, range.start, range.end)
  }

  var latest = [-1; layer_count], ranges = List<Range>(), nodes = 0
  ranges.reserve(16)
  for sides in region.runs {
    for side in sides {
      for Placed { chunk, at } in contents.chunks(side.border, lowest) {
        invariant _rest.lowest == lowest
          and every placed in _rest.below() { contents.all_chunks(side.border).has(placed) }
        invariant every range in ranges {
          is_lean(contents, region, lowest, page_size, range.start, range.end)
        }

        range = Range { start: at, end: at + chunk.byte_size(), layer: chunk.layer }
        nodes += chunk.count
        number = latest[chunk.layer]
        if number < 0 or not ranges[number].absorb(range, page_size) {
          latest[chunk.layer] = ranges.size
          ranges.push(range)
        }
      }
    }
  }

  (ranges, nodes)
}

// Reads the chunks of the region's borders, down to the given layer.
pub fn Reader.fetch(self, region: Region, lowest: Layer) -> Fetched fails BadFile | S.Failure {
  claim if succeeds { result.lowest == lowest }

  order = order_for(@index, region, lowest, @page_size)
  parts =
    order.reads.map(((at, size)) => Part { at, bytes: read_exactly(@source, @trees_at + at, size) })

  order.filled_with(parts)
}

// Reads what the order says to, and runs the job, at the same time if the source can.
pub fn Reader.fetch_during<S: Source + Owned, J: Job>(self, order: Order, edit job: J) -> Fetched
    fails BadFile | S.Failure {
  ranges: List<(Size, Size)> = order.reads.map(((at, size)) => (@trees_at + at, size))
  var found = @source.read_ranges_during(ranges, edit job)
  parts = List.filled_by(ranges.size, i => Part {
    at: order.reads[i].0,
    bytes: whole(found[i].take(), ranges[i].1),
  })

  order.filled_with(parts)
}

// The depth comes from the order, so a claim about it is about the reads that were planned.
fn Order.filled_with(self, take parts: List<Part>) -> Fetched {
  Fetched { lowest: @lowest, nodes: @nodes, parts, first_parts: @first_parts }
}

// Fails if the file ends before the last byte that these orders need.
pub fn Reader.check_size(self, orders: [Order]) fails BadFile | S.Failure {
  end = orders.flat_map(order => order.reads.map(((at, size)) => at + size)).max() else return
  _ = read_exactly(@source, @trees_at + end - 1, 1)
}

// Some of the bytes in one layer.
data Range { start: Int, end: Int, layer: Layer }

// Grows to cover the other range too, unless a whole page would fit between them.
inline fn Range.absorb(edit self, other: Range, page_size: Size) -> Bool {
  if max(@start, other.start) - min(@end, other.end) >= page_size { return false }
  (@start, @end) = (min(@start, other.start), max(@end, other.end))
  true
}
