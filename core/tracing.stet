// Unpacks borders, and joins them into rings.

import ./borders { Side }
import ./cutoff { Cutoff }
import ./index { BadFile, Border, Index, zero }
import ./reader { Fetched }
import ./shapes { Point }
import ./tree { Line, top_layer }

// Scratch space, which is kept from one ring to the next. The first `size` of `points` are the
// latest rings. A neighbor usually comes soon after, so `recent` remembers where their borders are.
pub type Tracer { line: Line, points: List<Point>, size: Int = 0, recent: List<Traced> }

// A side whose inner points are `points[start..end]`.
data Traced { side: Side, start: u32, end: u32 }

const nothing_traced = Traced { side: Side { border: 0, is_reversed: false }, start: 0, end: 0 }

// The latest rings are forgotten when they have this many points, so that they stay in the cache.
const max_remembered = 1 << 15
const max_recent = 1024

// `sides` is how many the rings have that may share a border.
pub fn Tracer.new(sides: Size) -> Tracer {
  recent = List.filled(min(1 << (16 * sides).bit_width(), max_recent), nothing_traced)
  Tracer { line: Line.new(), points: List.filled(256, zero), recent }
}

// Returns the points that the sides pass through, as far as the cutoff. Each side leaves out its
// last point, since the next one starts with it.
pub inline fn Tracer.ring(
  edit self,
  contents: Index,
  sides: [Side],
  fetched: Fetched,
  cutoff: Cutoff,
) -> List<Point> fails BadFile {
  if sides is [only] and triangle(contents, only, fetched) is some(points) { return points }
  if @size > max_remembered {
    @size = 0
    @recent.fill(nothing_traced)
  }

  var size = @size
  for side in sides {
    border = contents.borders[side.border]
    if size == @points.size { @points.grow_by(size, zero) }
    @points[size] = if side.is_reversed { border.end } else { border.start }
    size += 1
    if border.layers >> fetched.lowest == 0 { continue }

    slot = Int(side.border) & (@recent.size - 1)
    earlier = copy @recent[slot]
    is_known = earlier.side.border == side.border and earlier.end > 0
    if not is_known { unpack(edit @line, contents, side.border, fetched, cutoff) }
    end = size + if is_known { Int(earlier.end) - earlier.start } else { @line.nodes }
    if @points.size < end { @points.grow_to(2 * end, zero) }

    if is_known {
      repeat(@points[..size], earlier, side, edit @points[size..end])
    } else if not @line.join(border.start, border.end, side.is_reversed, edit @points[size..end]) {
      fail :damaged
    } else if sides.size > 1 and end <= 2 * max_remembered {
      @recent[slot] = Traced { side, start: u32(size), end: u32(end) }
    }

    size = end
  }

  @points[replace(edit @size, size)..size].list()
}

// Puts the border's nodes in the line, as far as the cutoff.
inline fn unpack(edit line: Line, contents: Index, border: u32, fetched: Fetched, cutoff: Cutoff) {
  line.reset()
  for placed in contents.chunks(border, fetched.lowest) {
    (chunk, bytes) = (placed.chunk, fetched.bytes_of(placed))

    // Only the last layer that was fetched can have nodes that come after the cutoff.
    count = if chunk.layer > fetched.lowest {
      Int(chunk.count)
    } else {
      Int(chunk.count)
        .partition_point(n => cutoff.keeps(chunk.rank_of(bytes, n), border, line.nodes + n))
    }

    line.unpack(chunk, bytes, count)
  }
}

inline fn repeat(points: [Point], earlier: Traced, side: Side, edit out: [Point]) {
  known = points[earlier.start..earlier.end]
  if earlier.side == side { out.copy_from(known) } else { shapes.copy_backward(edit out, known) }
}

// Returns the ring of one side, if it's drawn with just its two pinned nodes.
inline fn triangle(contents: Index, side: Side, fetched: Fetched) -> List<Point>? fails BadFile {
  Border { start, layers, .. } = contents.borders[side.border]
  if layers >> fetched.lowest != (u64(1) << top_layer) >> fetched.lowest { return none }
  var chunks = contents.chunks(side.border, top_layer)
  placed = try chunks.next()
  if placed.chunk.count != 2 { return none }

  (a, b) = placed.chunk.pair_on_loop(fetched.bytes_of(placed), start) else fail :damaged
  if side.is_reversed { [start, b, a] } else { [start, a, b] }
}
