// Decodes borders, and joins them into rings.

part proofs/tracing

import ./borders { Side }
import ./cutoff { Cutoff }
import ./drawing { is_falling, kept, line_of, nodes_in, nodes_of, ring_of }
import ./index { BadFile, Border, Index, Placed, is_under }
import ./reader { Fetched }
import ./refining { refined }
import ./shapes { Point, zero }
import ./tree { Chunk, Layer, Line, Ranked, top_layer }

// What a request has read, and where its drawing stops.
pub data Reading { fetched: Fetched, cutoff: Cutoff } where cutoff.ends_in(fetched.lowest)

// Whether it was read from a file with these trees, whose nodes are in order.
pub spec fn Reading.is_from(self, contents: Index, trees: [u8]) -> Bool {
  @fetched.is_from(trees) and drawing.is_in_order(contents, trees)
}

// Scratch space, which is kept from one ring to the next. The first `size` of `points` are the
// latest rings. A neighbor usually comes soon after, so `recent` remembers where their borders are.
pub type Tracer { line: Line, points: List<Point>, size: Int = 0, recent: List<Traced> }

// A side whose inner points are `points[start..end]`.
data Traced { side: Side, start: u32, end: u32 }

const nothing_traced = Traced { side: Side { border: 0, is_reversed: false }, start: 0, end: 0 }

// The latest rings are forgotten when they have this many points, so that they stay in the cache.
const max_remembered = 1 << 15
const max_recent = 1024

// `sides` is how many the rings have that may share a border.
pub fn Tracer.new(sides: Size) -> Tracer {
  claim result.is_fresh()

  recent = List.filled(min(1 << (16 * sides).bit_width(), max_recent), nothing_traced)
  Tracer { line: Line.new(), points: List.filled(256, zero), recent }
}

// Returns the points that the sides pass through, as far as the cutoff.
pub inline fn Tracer.ring(
  edit self,
  contents: Index,
  sides: [Side],
  reading: Reading,
) -> List<Point> fails BadFile {
  proved require @suits(contents, reading)
  claim if succeeds { @suits(contents, reading) }
  claim every trees: List<u8> {
    if succeeds and reading.is_from(contents, trees) {
      result == ring_of(contents, trees, reading.cutoff, sides)
    }
  }

  if sides is [only] and triangle(contents, only, reading) is some(points) { return points }
  if @size > max_remembered {
    @size = 0
    @recent.fill(nothing_traced)
  }

  first = @size
  for side in sides { @add_side(contents, side, reading, sides.size > 1) }

  @points[first..@size].list()
}

inline fn Tracer.add_side(
  edit self,
  contents: Index,
  side: Side,
  reading: Reading,
  may_be_shared: Bool,
) fails BadFile {
  proved require @suits(contents, reading)
  spec first = old @size
  claim if succeeds {
    @suits(contents, reading) and first < @size and @points[..first] == (old @points)[..first]
  }

  claim every trees: List<u8> {
    if succeeds and reading.is_from(contents, trees) {
      @points[first..@size] == ring_of(contents, trees, reading.cutoff, [side])
    }
  }

  border = contents.borders[side.border]
  if @size == @points.size { @points.grow_by(@size, zero) }
  @points[@size] = if side.is_reversed { border.end } else { border.start }
  @size += 1
  if border.layers >> reading.fetched.lowest != 0 {
    @add_inner_points(contents, side, reading, may_be_shared)
  }

  prove every trees: List<u8> {
    if reading.is_from(contents, trees) {
      @points[first..@size] == ring_of(contents, trees, reading.cutoff, [side])
    }
  } by {
    if border.layers >> reading.fetched.lowest == 0 { none_is_kept(contents, trees, reading, side) }
  }
}

inline fn Tracer.add_inner_points(
  edit self,
  contents: Index,
  side: Side,
  reading: Reading,
  may_be_shared: Bool,
) fails BadFile {
  proved require @suits(contents, reading)
  spec first = old @size
  claim if succeeds {
    @suits(contents, reading) and first <= @size and @points[..first] == (old @points)[..first]
  }

  claim if succeeds { is_inner(@points[first..@size], contents, reading, side) }

  (border, start) = (contents.borders[side.border], @size)
  slot = Int(side.border) & (@recent.size - 1)
  earlier = copy @recent[slot]
  is_known = earlier.side.border == side.border and earlier.end > 0
  if not is_known { decode(edit @line, contents, side.border, reading) }
  end = start + if is_known { Int(earlier.end) - earlier.start } else { @line.nodes }
  if @points.size < end { @points.grow_to(2 * end, zero) }

  if is_known {
    repeat(@points[..start], earlier, side, edit @points[start..end])
    proof copy_is_inner(
      (old @points)[earlier.start..earlier.end],
      @points[start..end],
      contents,
      reading,
      earlier.side,
      side,
    )
  } else {
    spec nodes = @line.waiting()
    if not @line.join(border.start, border.end, side.is_reversed, edit @points[start..end]) {
      fail :damaged
    }

    proof joined_is_inner(nodes, @points[start..end], contents, reading, side)
  }

  @size = end
  if not is_known and may_be_shared and end <= 2 * max_remembered {
    @recent[slot] = Traced { side, start: u32(start), end: u32(end) }
  }
}

// Puts the border's nodes in the line, as far as the cutoff.
pub inline fn decode(edit line: Line, contents: Index, border: u32, reading: Reading) {
  claim every trees: List<u8> {
    if reading.is_from(contents, trees) {
      line.waiting() == kept(nodes_of(contents, trees, border), reading.cutoff, border)
    }
  }

  line.reset()
  var chunks = contents.chunks(border, reading.fetched.lowest)
  spec var ahead = chunks.below()
  while chunks.next() is some(placed) {
    invariant chunks.lowest == reading.fetched.lowest and ahead == chunks.below()
    invariant every trees: List<u8> {
      if reading.is_from(contents, trees) {
        is_partway(line.waiting(), ahead, contents, trees, reading, border)
      }
    }

    decreases chunks.below().size

    prove ahead.size > 0 and ahead[0] == placed and ahead[1..] == chunks.below()
    bytes = reading.fetched.bytes_of(placed)
    count = count_kept(placed.chunk, bytes, reading, border, line.nodes)
    prove every trees: List<u8> {
      if reading.is_from(contents, trees) {
        is_partway(
          line.waiting() + placed.chunk.nodes(bytes, count),
          ahead[1..],
          contents,
          trees,
          reading,
          border,
        )
      }
    } by {
      chunk_is_kept(line.waiting(), ahead, bytes, count, contents, trees, reading, border)
    }

    line.decode(placed.chunk, bytes, count)
    spec ahead = ahead[1..]
  }

  prove every trees: List<u8> {
    if reading.is_from(contents, trees) {
      line.waiting() == kept(nodes_of(contents, trees, border), reading.cutoff, border)
    }
  } by {
    rest_is_left_out(line.waiting(), ahead, contents, trees, reading, border)
  }
}

// Returns how many of the chunk's nodes come before the cutoff. They're numbered from `first`.
inline fn count_kept(chunk: Chunk, bytes: [u8], reading: Reading, border: u32, first: Int) -> Size {
  require chunk.layer >= reading.fetched.lowest
  claim stops_at(result, chunk, bytes, reading, border, first)

  // Only the last layer that was fetched can have nodes that come after the cutoff.
  if chunk.layer > reading.fetched.lowest { return chunk.count }
  Int(chunk.count)
    .partition_point(n => reading.cutoff.keeps(chunk.rank_of(bytes, n), border, first + n))
}

inline fn repeat(points: [Point], earlier: Traced, side: Side, edit out: [Point]) {
  claim out
    == if earlier.side == side {
      points[earlier.start..earlier.end]
    } else {
      points[earlier.start..earlier.end].reversed()
    }

  known = points[earlier.start..earlier.end]
  if earlier.side == side { out.copy_from(known) } else { shapes.copy_backward(edit out, known) }
}

// Returns the ring of a loop, if it's drawn with just its two pinned nodes.
inline fn triangle(contents: Index, side: Side, reading: Reading) -> List<Point>? fails BadFile {
  claim every trees: List<u8> {
    if succeeds and result is some(points) and reading.is_from(contents, trees) {
      points == ring_of(contents, trees, reading.cutoff, [side])
    }
  }

  Border { start, end, layers } = contents.borders[side.border]
  lowest = reading.fetched.lowest
  if layers >> lowest != (u64(1) << top_layer) >> lowest or start != end { return none }
  var chunks = contents.chunks(side.border, lowest)
  placed = try chunks.next()
  spec all = contents.all_chunks(side.border)
  if placed.chunk.count != 2 { return none }

  bytes = reading.fetched.bytes_of(placed)
  (a, b) = placed.chunk.pair_on_loop(bytes, start) else fail :damaged
  proof index.only_top_is_above(contents, side.border, lowest)
  prove every trees: List<u8> {
    if reading.is_from(contents, trees) {
      kept(nodes_of(contents, trees, side.border), reading.cutoff, side.border)
        == placed.chunk.nodes(bytes, 2)
    }
  } by {
    chunk_is_kept([], all, bytes, 2, contents, trees, reading, side.border)
    rest_is_left_out(placed.chunk.nodes(bytes, 2), all[1..], contents, trees, reading, side.border)
  }

  if side.is_reversed { [start, b, a] } else { [start, a, b] }
}
