// Finds the pieces that the borders cut the plane into, from the angles at which they meet.

import parallel

import ./borders { Network, Side }
import ./outlines { Outline }
import ./shapes { Point }

// The first edge of a side, which goes (dx, dy) from its junction.
data Spoke { side: Side, junction: Point, dx: Int, dy: Int }

// Returns the sides around each face, which is on their left. `area_of` gives a face's area. If
// borders cross between junctions, the angles may not fit together in a plane, and then there are
// none.
pub fn of(rings: [Outline], network: Network, area_of: fn([Side]) -> i128) -> List<List<Side>> {
  var spokes =
    List.filled_by(2 * network.borders.size, number => spoke_of(rings, network, side_of(number)))
  parallel.sort_by_int(edit spokes, spoke => spoke.junction.key())

  // A side that arrives at a junction is followed by the next one clockwise from its own way back.
  var next: List<Int?> = spokes.map(_ => none)
  meetings = spokes.chunks_by(spoke => spoke.junction)
  for meeting in meetings {
    var around = meeting.list()
    around.sort_with(is_before)
    for i, spoke in around {
      next[number_of(spoke.side) ^ 1] = number_of(around[(i - 1).floor_mod(around.size)].side)
    }
  }

  var faces = List<List<Side>>()
  for first in 0..next.size {
    var sides = List<Side>(), at = first
    while next[at].take() is some(following) {
      sides.push(side_of(at))
      at = following
    }

    if not sides.is_empty() { faces.push(sides) }
  }

  // Each set of borders that are joined has one face outside it, and meets Euler's formula.
  inner = faces.filter(sides => area_of(sides) > 0)
  sets = faces.size - inner.size
  if meetings.size - network.borders.size + faces.size == 2 * sets { inner } else { [] }
}

pub fn number_of(side: Side) -> Int { 2 * Int(side.border) + Int(side.is_reversed) }

fn side_of(number: Int) -> Side {
  Side { border: u32(number / 2), is_reversed: number % 2 == 1 }
}

fn spoke_of(rings: [Outline], network: Network, side: Side) -> Spoke {
  border = network.borders[side.border]
  points = rings[border.ring].points()
  (junction, step) = if side.is_reversed {
    (border.last, border.edges - 1)
  } else {
    (border.first, 1)
  }

  second = points[(Int(border.start) + step) % points.size]
  Spoke { side, junction, dx: Int(second.x) - junction.x, dy: Int(second.y) - junction.y }
}

// Orders spokes counterclockwise, from the one that points right.
fn is_before(a: Spoke, b: Spoke) -> Bool {
  (is_a_up, is_b_up) = ((a.dy, a.dx) > (0, 0), (b.dy, b.dx) > (0, 0))
  if is_a_up != is_b_up { is_a_up } else { i128(a.dx) * b.dy > i128(a.dy) * b.dx }
}
