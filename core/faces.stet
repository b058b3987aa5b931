// Finds the pieces that the borders cut the plane into, from the angles at which they meet.

import parallel

import ./borders { Area, Network, Side }
import ./cleaning { CleanRing }
import ./plane { Census, Links }
import ./shapes { Point }

// The first edge of a side, from its junction to its second point.
data Spoke { side: Side, junction: Point, second: Point }

// Returns the sides around each face, which is on their left. If borders cross between junctions,
// the angles may not fit together in a plane, and then there are none.
pub fn of(rings: [CleanRing], network: Network, areas: [Area]) -> List<List<Side>> {
  var spokes = List.filled_by(2 * network.borders.size, number => {
    spoke_of(rings, network, Side.numbered(number))
  })

  parallel.sort_by_int(edit spokes, spoke => spoke.junction.key())
  meetings = spokes.chunks_by(spoke => spoke.junction)

  var faces = List<List<Side>>(), census = Census.new()
  links_at(meetings, network.borders.size).each_round(sides => {
    area = borders.swept_area(sides, areas)
    census.add_ring(sides.size, area)
    if area > 0 { faces.push(sides.list()) }
  })

  if census.is_flat(meetings.size) { faces } else { [] }
}

// A side that arrives at a junction is followed by the next one clockwise from its own way back.
fn links_at(meetings: [[Spoke]], border_count: Size) -> Links {
  var links = Links.new(border_count)
  for meeting in meetings {
    var around = meeting.list()
    around.sort_with(is_before)
    for i, spoke in around {
      links.set(spoke.side.turned(), around[(i - 1).floor_mod(around.size)].side)
    }
  }

  links
}

fn spoke_of(rings: [CleanRing], network: Network, side: Side) -> Spoke {
  border = network.borders[side.border]
  points = rings[border.ring].points()
  (junction, step) = if side.is_reversed {
    (border.last, border.edges - 1)
  } else {
    (border.first, 1)
  }

  Spoke { side, junction, second: points[(Int(border.start) + step) % points.size] }
}

// Whether it's in the half turn that starts with pointing right.
fn Spoke.is_up(self) -> Bool { (@second.y, @second.x) > (@junction.y, @junction.x) }

// Orders a junction's spokes counterclockwise, from the one that points right.
fn is_before(a: Spoke, b: Spoke) -> Bool {
  if a.is_up() != b.is_up() { a.is_up() } else { shapes.cross(a.junction, a.second, b.second) > 0 }
}
