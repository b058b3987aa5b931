// Says whether a ring has any of some other rings inside it.
//
// Of two rings that don't cross, one is inside the other if any part of it is. So each is looked
// for by the start of its first edge. Those points are kept in a tree of boxes, and a ring sheds
// the points that don't matter to a box on its way down. So a long coast isn't walked once for each
// island near it.

import ./index { nowhere }
import ./shapes { Bounds, Point }

// A ring's first edge, and its bounds.
pub data Probe { start: Point, end: Point, bounds: Bounds }

// `box` is around the starts of the probes from `first` up to `end`. Unless the node is a leaf, its
// first child comes next, and `second` is the other.
data Node { box: Bounds, first: u32, end: u32, second: u32 = 0 }

const leaf_size = 8

pub type Finder { probes: List<Probe>, nodes: List<Node> = [] }

pub fn Finder.new(take probes: List<Probe>) -> Finder {
  var finder = Finder { probes }
  finder.add_node(0, finder.probes.size)
  finder
}

// allow(may-not-terminate): each level halves a box's longer side, so there are at most 65.
fn Finder.add_node(edit self, first: Int, end: Int) {
  var box = nowhere
  for probe in @probes[first..end] { box = box.joined(around(probe.start)) }
  number = @nodes.size
  @nodes.push(Node { box, first: u32(first), end: u32(end) })
  if end - first <= leaf_size or box.low == box.high { return }

  middle = first + halve(edit @probes[first..end], box)
  @add_node(first, middle)
  @nodes[number].second = u32(@nodes.size)
  @add_node(middle, end)
}

// Moves the probes in the box's lower or left half to the front, and returns how many those are.
fn halve(edit probes: [Probe], box: Bounds) -> Int {
  Bounds { low, high } = box
  is_wide = Int(high.x) - low.x >= Int(high.y) - low.y
  middle = (if is_wide { Int(low.x) + high.x } else { Int(low.y) + high.y }) >> 1
  var count = 0
  for i in 0..probes.size {
    is_early = (if is_wide { probes[i].start.x } else { probes[i].start.y }) <= middle
    probes.swap(count, i)
    count += Int(is_early)
  }

  count
}

// Whether the ring, which has these bounds, has one of the probes' rings inside it. Those may touch
// it, but can't have a point or a stretch of an edge in common with it.
pub fn Finder.has_any_inside(self, ring: [Point], bounds: Bounds) -> Bool {
  @search(0, ring, bounds)
}

// allow(may-not-terminate): it goes down the tree, which is at most 65 deep.
fn Finder.search(self, number: Int, ring: [Point], bounds: Bounds) -> Bool {
  Node { box, first, end, second } = @nodes[number]
  if not box.overlaps(bounds) { return false }
  if second == 0 {
    return @probes[first..end].any(
      probe => bounds.covers(probe.bounds) and winds_around(ring, probe)
    )
  }

  if box.covers(bounds) {
    return @search(number + 1, ring, bounds) or @search(second, ring, bounds)
  }

  near = as_seen_from(box, ring)
  near.size >= 3 and (@search(number + 1, near, bounds) or @search(second, near, bounds))
}

// Returns a ring, usually of far fewer points, that winds around all of the box as this one does.
fn as_seen_from(box: Bounds, ring: [Point]) -> List<Point> {
  var kept = List<Point>()
  for point in ring {
    while kept.size >= 2 and misses(box, kept[kept.size - 2], kept[kept.size - 1], point) {
      kept.pop()
    }

    kept.push(point)
  }

  kept
}

// Whether the triangle has no point in common with the box.
inline fn misses(box: Bounds, a: Point, b: Point, c: Point) -> Bool {
  if not around(a).joined(around(b)).joined(around(c)).overlaps(box) { return true }
  if box.covers(around(b)) { return false }
  is_beside(box, a, b, c) or is_beside(box, b, c, a) or is_beside(box, c, a, b)
}

// Whether a line that's parallel to the triangle's edge from a to b passes between it and the box.
inline fn is_beside(box: Bounds, a: Point, b: Point, c: Point) -> Bool {
  Bounds { low, high } = box
  (left_x, right_x) = if b.y > a.y { (low.x, high.x) } else { (high.x, low.x) }
  (left_y, right_y) = if b.x > a.x { (high.y, low.y) } else { (low.y, high.y) }
  apex = turn(a, b, c)
  turn(a, b, Point { x: right_x, y: right_y }) > max(apex, 0)
    or turn(a, b, Point { x: left_x, y: left_y }) < min(apex, 0)
}

// A ring can rest a corner on another's edge, from inside or outside. So this goes by a point
// that's an endlessly small step along the probe's edge.
fn winds_around(ring: [Point], probe: Probe) -> Bool {
  Probe { start, end, .. } = probe
  least_above = Int(start.y) + Int(end.y >= start.y)
  var winding = 0, a = ring[ring.size - 1]
  for b in ring {
    rise = Int(b.y >= least_above) - Int(a.y >= least_above)
    if rise != 0 {
      side = if turn(a, b, start) != 0 { turn(a, b, start) } else { turn(a, b, end) }
      if side.sign() == rise { winding += rise }
    }

    a = b
  }

  winding != 0
}

// It's positive if the point is on the left of the line from a to b, and 0 if it's on that line.
inline fn turn(a: Point, b: Point, point: Point) -> i128 {
  i128(Int(b.x) - a.x) * (Int(point.y) - a.y) - i128(Int(b.y) - a.y) * (Int(point.x) - a.x)
}

inline fn around(point: Point) -> Bounds { Bounds { low: point, high: point } }
