// Says what a border's nodes mean. The encoder and the reader are both proved to agree with it.

import ./shapes { Point }

// A node splits the segment that follows the point in slot `gap`, at an offset from its middle. The
// border's start has slot 0, and its nth node has slot n.
pub spec data Node { gap: Int, offset: Point }

// Whether each node splits a segment that's already there.
pub spec fn is_tree(nodes: [Node]) -> Bool {
  every i in 0..nodes.size { 0 <= nodes[i].gap <= i }
}

// The line from start to end, once these nodes have been added to it.
pub spec fn refined(start: Point, end: Point, nodes: [Node]) -> [Point] {
  claim result.size == nodes.size + 2, result[0] == start, result[nodes.size + 1] == end

  node = nodes.last() else return [start, end]
  earlier = nodes[..nodes.size - 1]
  (line, at) = (refined(start, end, earlier), place_of(earlier, node.gap))
  line[..at + 1] + [split(line[at], line[at + 1], node.offset)] + line[at + 1..]
}

// How far along that line the point in this slot is.
pub spec fn place_of(nodes: [Node], slot: Int) -> Int {
  claim 0 <= result <= nodes.size

  node = nodes.last() else return 0
  earlier = nodes[..nodes.size - 1]
  at = place_of(earlier, node.gap)
  if slot == nodes.size { return at + 1 }
  place_of(earlier, slot) + Int(place_of(earlier, slot) > at)
}

// The point at an offset from the middle of a segment. The sum wraps, as `offset_of` does.
pub inline fn split(a: Point, b: Point, offset: Point) -> Point {
  middle = middle_of(a, b)
  Point { x: middle.x +% offset.x, y: middle.y +% offset.y }
}

// The subtraction wraps, so that the offset between any two coordinates fits in 32 bits.
pub inline fn offset_of(point: Point, a: Point, b: Point) -> Point {
  claim split(a, b, result) == point

  middle = middle_of(a, b)
  Point { x: point.x -% middle.x, y: point.y -% middle.y }
}

inline fn middle_of(a: Point, b: Point) -> Point {
  Point { x: i32((Int(a.x) + b.x) >> 1), y: i32((Int(a.y) + b.y) >> 1) }
}

pub proof fn places_differ(nodes: [Node], a: Int, b: Int) {
  require 0 <= a <= nodes.size, 0 <= b <= nodes.size, a != b
  claim place_of(nodes, a) != place_of(nodes, b)

  if a < nodes.size and b < nodes.size { places_differ(nodes[..nodes.size - 1], a, b) }
}
