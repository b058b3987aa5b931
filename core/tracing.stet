// Unpacks borders, and joins them into rings.

import ./borders { Side }
import ./cutoff { Cutoff }
import ./index { BadFile, Border, Index, zero }
import ./reader { Fetched }
import ./shapes { Point }
import ./tree { Line, top_layer }

// Scratch space, which is kept from one ring to the next.
pub type Tracer { line: Line, points: List<Point> }

pub fn Tracer.new() -> Tracer { Tracer { line: Line.new(), points: List.filled(64, zero) } }

// Returns the points that the sides pass through, as far as the cutoff. Each side leaves out its
// last point, since the next one starts with it.
pub inline fn Tracer.ring(
  edit self,
  contents: Index,
  sides: [Side],
  fetched: Fetched,
  cutoff: Cutoff,
) -> List<Point> fails BadFile {
  if sides is [only] and triangle(contents, only, fetched) is some(points) { return points }

  var size = 0
  for side in sides {
    border = contents.borders[side.border]
    if size == @points.size { @points.grow_by(size, zero) }
    @points[size] = if side.is_reversed { border.end } else { border.start }
    size += 1
    if border.layers >> fetched.lowest == 0 { continue }

    @line.reset()
    contents.each_chunk(side.border, fetched.lowest, placed => {
      (chunk, bytes) = (placed.chunk, fetched.bytes_of(placed))

      // Only the last layer that was fetched can have nodes that come after the cutoff.
      count = if chunk.layer > fetched.lowest {
        Int(chunk.count)
      } else {
        Int(chunk.count).partition_point(n => {
          cutoff.keeps(chunk.rank_of(bytes, n), side.border, @line.nodes + n)
        })
      }

      @line.unpack(chunk, bytes, count)
    })

    end = size + @line.nodes
    if @points.size < end { @points.grow_to(end, zero) }
    if not @line.join(border.start, border.end, side.is_reversed, edit @points[size..end]) {
      fail :damaged
    }

    size = end
  }

  @points[..size].list()
}

// Returns the ring of one side, if it's drawn with just its two pinned nodes.
inline fn triangle(contents: Index, side: Side, fetched: Fetched) -> List<Point>? fails BadFile {
  Border { start, layers, .. } = contents.borders[side.border]
  if layers >> fetched.lowest != (u64(1) << top_layer) >> fetched.lowest { return none }
  placed = contents.first_chunk(side.border, top_layer)
  if placed.chunk.count != 2 { return none }

  (a, b) = placed.chunk.pair_on_loop(fetched.bytes_of(placed), start) else fail :damaged
  if side.is_reversed { [start, b, a] } else { [start, a, b] }
}
