// Finds the junctions, which are the points where outlines meet or part.

import ./shapes { Point }

// Every ring's points, end to end. Ring r is `points[bounds[r]..bounds[r + 1]]`. It has at least
// three points, and none is the same as the one before it.
pub data Paths { points: List<Point> = [], bounds: List<Int> = [0] }

// Points are numbered with u32s, and the table in `first_visits` keeps one value for an empty slot.
pub const max_points = 0xffff_ffff
const vacant = u32(max_points)

// How many points ahead the table's slots are prefetched.
const lookahead = 16

// Says of each point in `paths` whether it's a junction. A point is one if two visits to it have
// different neighbors, or an outline turns back there. So all the rings that pass a point that
// isn't a junction follow the same course, in both directions, until they reach one.
//
// A ring that meets no other, such as an island, gets its leftmost point as a junction. That
// doesn't depend on where the ring starts, so an enclave and the hole around it choose alike.
pub fn find(paths: Paths) -> List<Bool> {
  points = paths.points
  first = first_visits(points)

  var starts_ring = List.filled(points.size + 1, false)
  for bound in paths.bounds { starts_ring[bound] = true }

  // At first, only a point's first visit is marked.
  var is_junction = List.filled(points.size, false)
  for at in 0..points.size {
    (before, after) = neighbors(paths, starts_ring, at)
    if before == after { is_junction[first[at]] = true }
    if first[at] == at { continue }
    earlier = neighbors(paths, starts_ring, first[at])
    if earlier != (after, before) and earlier != (before, after) { is_junction[first[at]] = true }
  }

  for ring in 1..paths.bounds.size {
    (start, end) = (paths.bounds[ring - 1], paths.bounds[ring])
    if first[start..end].any(visit => is_junction[visit]) { continue }
    leftmost = points[start..end].find_min_by(point => point.key()) else panic("an empty ring")
    is_junction[first[start + leftmost]] = true
  }

  for at, visit in first { is_junction[at] = is_junction[visit] }
  is_junction
}

// Returns the points before and after `at` in its ring.
inline fn neighbors(paths: Paths, starts_ring: [Bool], at: Int) -> (Point, Point) {
  if not starts_ring[at] and not starts_ring[at + 1] {
    return (paths.points[at - 1], paths.points[at + 1])
  }

  next_ring = paths.bounds.partition_point(bound => bound <= at)
  (start, end) = (paths.bounds[next_ring - 1], paths.bounds[next_ring])
  before = if at == start { end - 1 } else { at - 1 }
  after = if at == end - 1 { start } else { at + 1 }
  (paths.points[before], paths.points[after])
}

// Returns, for each point, the position where it first appears.
fn first_visits(points: [Point]) -> List<u32> {
  require points.size <= max_points
  tested claim points.size > 100 or every at, visit in result { points.find(points[at]) == visit }

  // An open-addressed table of positions, which is at most two thirds full.
  bits = (points.size + points.size / 2 + 1).bit_width()
  var slots = List.filled(1 << bits, vacant), first = List.filled(points.size, u32(0))
  for at, point in points {
    if points.get(at + lookahead) is some(coming) { slots.prefetch(home_slot(coming, bits)) }

    var slot = home_slot(point, bits)
    while slots[slot] != vacant and points[slots[slot]] != point {
      slot = (slot + 1) & (slots.size - 1)
    }

    if slots[slot] == vacant { slots[slot] = u32(at) }
    first[at] = slots[slot]
  }

  first
}

// It takes two rounds of mixing to keep the points of a regular grid from forming long runs.
inline fn home_slot(point: Point, bits: Int) -> Int {
  mixed = u64.wrap(point.key()) *% 0x9e37_79b9_7f4a_7c15
  Int(((mixed ^ (mixed >> 32)) *% 0xd6e8_feb8_6659_fd93) >> (64 - bits))
}
