// Finds the pieces that the borders cut the plane into, from the angles at which they meet.

import parallel

import ./borders { Area, Network, Side }
import ./outlines { Outline }
import ./shapes { Point }

// The first edge of a side, from its junction to its second point.
data Spoke { side: Side, junction: Point, second: Point }

// Returns the sides around each face, which is on their left. If borders cross between junctions,
// the angles may not fit together in a plane, and then there are none.
pub fn of(rings: [Outline], network: Network, areas: [Area]) -> List<List<Side>> {
  var spokes =
    List.filled_by(2 * network.borders.size, number => spoke_of(rings, network, side_of(number)))
  parallel.sort_by_int(edit spokes, spoke => spoke.junction.key())

  // A side that arrives at a junction is followed by the next one clockwise from its own way back.
  var next: List<Int?> = spokes.map(_ => none)
  meetings = spokes.chunks_by(spoke => spoke.junction)
  for meeting in meetings {
    var around = meeting.list()
    around.sort_with(is_before)
    for i, spoke in around {
      next[number_of(spoke.side) ^ 1] = number_of(around[(i - 1).floor_mod(around.size)].side)
    }
  }

  var faces = List<List<Side>>()
  for first in 0..next.size {
    var sides = List<Side>(), at = first
    while next[at].take() is some(following) {
      sides.push(side_of(at))
      at = following
    }

    if not sides.is_empty() { faces.push(sides) }
  }

  // Each set of borders that are joined has one face outside it, and meets Euler's formula.
  inner = faces.filter(sides => borders.swept_area(sides, areas) > 0)
  sets = faces.size - inner.size
  if meetings.size - network.borders.size + faces.size == 2 * sets { inner } else { [] }
}

pub fn number_of(side: Side) -> Int { 2 * Int(side.border) + Int(side.is_reversed) }

fn side_of(number: Int) -> Side {
  Side { border: u32(number / 2), is_reversed: number % 2 == 1 }
}

fn spoke_of(rings: [Outline], network: Network, side: Side) -> Spoke {
  border = network.borders[side.border]
  points = rings[border.ring].points()
  (junction, step) = if side.is_reversed {
    (border.last, border.edges - 1)
  } else {
    (border.first, 1)
  }

  Spoke { side, junction, second: points[(Int(border.start) + step) % points.size] }
}

// Whether it's in the half turn that starts with pointing right.
fn Spoke.is_up(self) -> Bool { (@second.y, @second.x) > (@junction.y, @junction.x) }

// Orders a junction's spokes counterclockwise, from the one that points right.
fn is_before(a: Spoke, b: Spoke) -> Bool {
  if a.is_up() != b.is_up() { a.is_up() } else { shapes.cross(a.junction, a.second, b.second) > 0 }
}
