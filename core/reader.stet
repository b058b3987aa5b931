// Reads the parts of a file that a request needs.

import ./borders { Side }
import ./index { BadFile, Index, Placed, Region }
import ./opening
import ./source { Source }
import ./tree { Layer, layer_count }

// An open file, of which only the index is in memory.
pub type Reader<S: Source + Owned> { source: S, pub readonly index: Index, trees_at: Size }

pub fn Reader.open(take source: S) -> Reader<S> fails BadFile | S.Failure {
  size = opening.read_header(read_exactly(source, 0, index.header_size))
  bytes = read_exactly(source, index.header_size, size)
  Reader { source, index: opening.read_index(bytes), trees_at: index.header_size + size }
}

fn read_exactly<S: Source>(source: S, at: Size, size: Size) -> List<u8> fails BadFile | S.Failure {
  source.read_range(at, size) else fail BadFile.truncated
}

// The bytes of one read. `at` counts from the end of the index.
data Part { at: Int, bytes: List<u8> }

// The chunks that a request needs, down to the layer `lowest`, with about `nodes` nodes. The parts
// are in the file's order, and `first_parts` says where each layer begins among them.
pub type Fetched {
  pub readonly lowest: Layer,
  pub readonly nodes: Int,
  parts: List<Part>,
  first_parts: [u32; layer_count],
}

// Returns bytes that begin with this chunk, which has to be one that was fetched.
pub inline fn Fetched.bytes_of(self, placed: Placed) -> [u8] {
  var number: Int = @first_parts[placed.chunk.layer]
  if placed.at - @parts[number].at >= @parts[number].bytes.size {
    number = @parts.partition_point(part => part.at <= placed.at) - 1
  }

  @parts[number].bytes[placed.at - @parts[number].at..]
}

// What has to be read for a region. The ranges are in order, but may touch or overlap.
pub type Order { lowest: Layer, nodes: Int, ranges: List<Range> }

// Works out where the chunks of the region's borders are, down to the given layer.
pub fn order_for(contents: Index, region: Region, lowest: Layer, page_size: Size) -> Order {
  var order = Order { lowest, nodes: 0, ranges: [] }
  order.ranges.reserve(16)
  if region.is_whole {
    order.add_layers(contents)
  } else {
    order.add_chunks(contents, region.runs, page_size)
  }

  order.ranges.sort_by_int(range => range.start)
  order
}

fn Order.add_layers(edit self, contents: Index) {
  var start = 0
  for layer in reverse Int(@lowest)..layer_count {
    end = contents.layer_ends[layer]
    if start < end { @ranges.push(Range { start, end, layer: u8(layer) }) }
    @nodes += contents.layer_nodes[layer]
    start = end
  }
}

// Borders that are drawn one after another tend to be close in the file, so most chunks join the
// range that their layer had last.
simd fn Order.add_chunks(edit self, contents: Index, runs: [[Side]], page_size: Size) {
  var latest = [-1; layer_count], ranges = @ranges.take(), nodes = 0
  for sides in runs {
    for side in sides {
      contents.each_chunk(side.border, @lowest, placed => {
        Placed { chunk, at } = placed
        range = Range { start: at, end: at + chunk.byte_size(), layer: chunk.layer }
        nodes += chunk.count
        number = latest[chunk.layer]
        if number < 0 or not ranges[number].absorb(range, page_size) {
          latest[chunk.layer] = ranges.size
          ranges.push(range)
        }
      })
    }
  }

  (@ranges, @nodes) = (ranges, nodes)
}

// Reads the chunks of the region's borders, down to the given layer.
pub fn Reader.fetch(self, region: Region, lowest: Layer) -> Fetched fails BadFile | S.Failure {
  @fetch_order(order_for(@index, region, lowest, S.page_size))
}

pub fn Reader.fetch_order(self, order: Order) -> Fetched fails BadFile | S.Failure {
  var parts = List<Part>(), first_parts = [u32.max_value(); layer_count], next = 0
  while order.ranges.get(next) is some(first) {
    var whole = copy first
    while order.ranges.get(next) is some(range) and whole.absorb(range, S.page_size) {
      first_parts[range.layer] = min(first_parts[range.layer], u32(parts.size))
      next += 1
    }

    bytes = read_exactly(@source, @trees_at + whole.start, whole.end - whole.start)
    parts.push(Part { at: whole.start, bytes })
  }

  Fetched { lowest: order.lowest, nodes: order.nodes, parts, first_parts }
}

// Fails if the file ends before the last byte that these orders need.
pub fn Reader.check_size(self, orders: [Order]) fails BadFile | S.Failure {
  end = orders.flat_map(order => order.ranges.map(range => range.end)).max() else return
  _ = read_exactly(@source, @trees_at + end - 1, 1)
}

// Some of the bytes in one layer.
data Range { start: Int, end: Int, layer: Layer }

// Grows to cover the other range too, unless a whole page would fit between them.
inline fn Range.absorb(edit self, other: Range, page_size: Size) -> Bool {
  if max(@start, other.start) - min(@end, other.end) >= page_size { return false }
  (@start, @end) = (min(@start, other.start), max(@end, other.end))
  true
}
