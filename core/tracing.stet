// Unpacks borders, and joins them into rings.

import ./borders { Side }
import ./cutoff { Cutoff }
import ./index { BadFile, Index, zero }
import ./reader { Fetched }
import ./shapes { Point }
import ./tree { Line }

// Scratch space, which is kept from one ring to the next.
pub type Tracer { line: Line, points: List<Point> }

pub fn Tracer.new() -> Tracer { Tracer { line: Line.new(), points: List.filled(64, zero) } }

// Returns the points that the sides pass through, as far as the cutoff. Each side leaves out its
// last point, since the next one starts with it.
pub inline fn Tracer.ring(
  edit self,
  contents: Index,
  sides: [Side],
  fetched: Fetched,
  cutoff: Cutoff,
) -> List<Point> fails BadFile {
  var size = 0
  for side in sides {
    border = contents.borders[side.border]
    if size == @points.size { @points.grow_by(size, zero) }
    @points[size] = if side.is_reversed { border.end } else { border.start }
    size += 1
    if border.layers >> fetched.lowest == 0 { continue }

    @line.reset(border.start, border.end)
    for placed in contents.chunks(side.border, fetched.lowest) {
      is_sound = @line.refine(placed.chunk, fetched.bytes_of(placed), (rank, node) => {
        cutoff.keeps(rank, side.border, node)
      })

      if not is_sound { fail :damaged }
    }

    end = size + @line.nodes
    if @points.size < end { @points.grow_to(end, zero) }
    @line.write_to(edit @points[size..end], side.is_reversed)
    size = end
  }

  @points[..size].list()
}
