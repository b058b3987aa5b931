// Arranges a border's inner points in a refinement tree, by Douglas and Peucker's method. The root
// is the point that's farthest from the straight line between the border's ends. It splits the
// border in two, and each half gets a subtree in the same way.

import ./borders { Network }
import ./shapes { Point }

// A point's rank is how far the border strays from the line that the point splits, rounded up, but
// no more than its parent's rank. The point is needed at any tolerance that's less than its rank.
pub type Rank = Int where 0 <= it <= pinned

// The rank of a point that's always drawn. No two points are this far apart.
pub const pinned = 1 << 33

// The point `at` splits the line between the points `start` and `end`. Each is a position in the
// border.
pub data Bend { at: u32, start: u32, end: u32, rank: Rank }

// On a spiral or a widening zigzag, each split only peels off a few points, which would take
// quadratic time. So below this depth, a split has to be in the middle half of its stretch. Its
// rank still covers the whole stretch, so tolerances still hold. A natural border of a million
// points is about 50 deep.
const max_free_depth = 128

// A bend whose children haven't been found yet.
type Pending { bend: Bend, depth: Int }

// Returns the border's inner points from the highest rank to the lowest, with every parent before
// its children. The first `pins` of them are pinned.
pub fn rank(border: [Point], pins: Size) -> List<Bend> {
  var bends = List<Bend>(), pending = List<Pending>()
  bends.reserve(border.size)
  add_split(edit pending, border, 0, border.size - 1, pinned, 0)
  while not pending.is_empty() {
    if bends.size < pins {
      pending.sort_by_int(each => each.bend.rank)
      pending[pending.size - 1].bend.rank = pinned
    }

    Pending { bend, depth } = pending.remove(pending.size - 1)
    bends.push(bend)
    add_split(edit pending, border, bend.at, bend.end, bend.rank, depth + 1)
    add_split(edit pending, border, bend.start, bend.at, bend.rank, depth + 1)
  }

  // The sort is stable, which keeps a parent ahead of a child with the same rank.
  bends.sort_by_int(bend => pinned - bend.rank)
  bends
}

// Adds the bend that splits the stretch from `start` to `end`, if it has any inner points.
inline fn add_split(
  edit pending: List<Pending>,
  border: [Point],
  start: Int,
  end: Int,
  parent_rank: Rank,
  depth: Int,
) {
  if end - start < 2 { return }
  stretch = border[start..end + 1]
  (widest, distance) = farthest(stretch, 1)
  at = if depth < max_free_depth { widest } else { farthest(stretch, stretch.size.ceil_div(4)).0 }
  own_rank = distance.ceil().to_int(0, pinned - 1) else panic("points are less than 2^33 apart")
  rank = min(own_rank, parent_rank)
  bend = Bend { at: u32(start + at), start: u32(start), end: u32(end), rank }
  pending.push(Pending { bend, depth })
}

// Returns the position and the distance of the point that's farthest from the segment between the
// stretch's ends, leaving out `margin` points at each end. A tie goes to the point that's nearest
// the middle, which keeps the tree of a straight line or a staircase shallow.
fn farthest(stretch: [Point], margin: Int) -> (Int, F64) {
  require 1 <= margin, 2 * margin < stretch.size

  (first, last) = (stretch[0], stretch[stretch.size - 1])
  dx = F64(Int(last.x) - first.x)
  dy = F64(Int(last.y) - first.y)
  length_squared = dx * dx + dy * dy

  // A loop's segment is a single point, so any direction will do.
  (ux, uy) = if first == last { (1.0, 0.0) } else { (dx, dy) }

  var best = margin, best_score = -1.0
  for at in margin..stretch.size - margin {
    x = F64(Int(stretch[at].x) - first.x)
    y = F64(Int(stretch[at].y) - first.y)
    across = x * uy - y * ux
    along = x * ux + y * uy

    // This is the squared distance, times the squared length of (ux, uy).
    beyond = along - along.clamp(0.0, length_squared)
    score = across * across + beyond * beyond
    if score > best_score or (score == best_score and at + best < stretch.size - 1) {
      (best, best_score) = (at, score)
    }
  }

  (best, (best_score / (ux * ux + uy * uy)).sqrt())
}

// Returns how many points to pin on each border, so that every ring keeps three, whether it's a
// district's or a group's. A ring with fewer than three junctions is one border that's a loop, two
// that have the same ends, or one that it follows out and back.
pub fn pins_needed(network: Network) -> List<Size> {
  var sharing = Map<(Int, Int), Int>()
  for border in network.borders { sharing.increment(ends_of(border)) }
  var pins: List<Size> = network.borders.map(border => {
    ends = ends_of(border)
    if ends.0 == ends.1 { 2 } else if sharing.get(ends) == 1 { 0 } else { 1 }
  })

  for circuits in network.districts {
    for circuit in circuits {
      if circuit.sides is [there, _] { pins[there.border] = max(pins[there.border], 1) }
    }
  }

  pins
}

fn ends_of(border: [Point]) -> (Int, Int) {
  (first, last) = (border[0].key(), border[border.size - 1].key())
  (min(first, last), max(first, last))
}
