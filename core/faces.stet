// Finds the pieces that the borders cut the plane into, from the angles at which they meet.

import parallel

import ./borders { Area, Network, Side }
import ./outlines { Outline }
import ./shapes { Point }
import ./sheet { Sheet }

// The first edge of a side, from its junction to its second point.
data Spoke { side: Side, junction: Point, second: Point }

// Returns the sides around each face, which is on their left. If borders cross between junctions,
// the angles may not fit together in a plane, and then there are none.
pub fn of(rings: [Outline], network: Network, areas: [Area]) -> List<List<Side>> {
  sheet = sheet_by_angles(rings, network)
  if not sheet.lies_flat(areas) { return [] }

  var faces = List<List<Side>>()
  sheet.each_ring(sides => {
    if borders.swept_area(sides, areas) > 0 { faces.push(sides.list()) }
  })

  faces
}

// A side that arrives at a junction is followed by the next one clockwise from its own way back.
fn sheet_by_angles(rings: [Outline], network: Network) -> Sheet {
  var sheet = Sheet.new(network.borders.size)
  var spokes = List.filled_by(2 * network.borders.size, number => {
    spoke_of(rings, network, Side.numbered(number))
  })

  parallel.sort_by_int(edit spokes, spoke => spoke.junction.key())
  for meeting in spokes.chunks_by(spoke => spoke.junction) {
    var around = meeting.list()
    around.sort_with(is_before)
    for i, spoke in around {
      sheet.link(spoke.side.turned(), around[(i - 1).floor_mod(around.size)].side)
    }
  }

  sheet
}

fn spoke_of(rings: [Outline], network: Network, side: Side) -> Spoke {
  border = network.borders[side.border]
  points = rings[border.ring].points()
  (junction, step) = if side.is_reversed {
    (border.last, border.edges - 1)
  } else {
    (border.first, 1)
  }

  Spoke { side, junction, second: points[(Int(border.start) + step) % points.size] }
}

// Whether it's in the half turn that starts with pointing right.
fn Spoke.is_up(self) -> Bool { (@second.y, @second.x) > (@junction.y, @junction.x) }

// Orders a junction's spokes counterclockwise, from the one that points right.
fn is_before(a: Spoke, b: Spoke) -> Bool {
  if a.is_up() != b.is_up() { a.is_up() } else { shapes.cross(a.junction, a.second, b.second) > 0 }
}
