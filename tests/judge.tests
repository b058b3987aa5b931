// Checks a drawing against the rules, knowing only the districts that were packed.

import onemap { District, Point }

import ../core/plain

pub type Edge = (Point, Point)

// Returns a ring's points with no repeats.
pub fn corners(points: [Point]) -> List<Point> {
  var list = points.list()
  list.dedup()
  if list.last() == list.first() { list.pop() }
  list
}

pub fn edges_of(points: [Point]) -> List<Edge> {
  ring = corners(points)
  List.filled_by(ring.size, i => (ring[i], ring[(i + 1) % ring.size]))
}

pub fn points_of(districts: [District]) -> List<Point> {
  districts.flat_map(district => district.rings.flat_map(ring => ring.points))
}

// A junction is a point from which edges lead to three or more others.
pub fn junctions_of(districts: [District]) -> Set<Point> {
  var reached = Map<Point, Set<Point>>()
  for ring in districts.flat_map(district => district.rings) {
    for (a, b) in edges_of(ring.points) {
      reached.get_or_insert(a, Set()).add(b)
      reached.get_or_insert(b, Set()).add(a)
    }
  }

  Set.of(reached.filter_map((point, others) => if others.size >= 3 { point } else { none }))
}

// Expects that there's one set of points, with every junction in it, such that each drawn ring is
// its original with all the other points left out. Neighbors then agree on their border.
pub fn expect_consistent(originals: [District], drawn: [District]) {
  kept = Set.of(points_of(drawn))
  expect kept.has_all(junctions_of(originals))
  expect drawn.size == originals.size
  for number, original in originals {
    expect drawn[number].name == original.name and drawn[number].rings.size == original.rings.size
    for i, ring in drawn[number].rings {
      expect ring.is_hole == original.rings[i].is_hole
      expected = corners(original.rings[i].points).filter(point => kept.has(point))
      expect is_rotation(corners(ring.points), expected)
    }
  }
}

pub fn is_rotation(a: [Point], b: [Point]) -> Bool {
  a.size == b.size and a.size.any_below(i => a.ends_with(b[..i]) and a.starts_with(b[i..]))
}

// Expects that each point that was left out is near the edge that took its place.
pub fn expect_within(tolerance: Int, originals: [District], drawn: [District]) {
  kept = Set.of(points_of(drawn))
  for original in originals.flat_map(district => district.rings) {
    var ring = corners(original.points), start = 0
    ring.rotate_left(ring.find_where(point => kept.has(point)) else panic("a ring has vanished"))
    ring.push(copy ring[0])
    for end in 1..ring.size {
      if not kept.has(ring[end]) { continue }
      expect ring[start..end].all(p => plain.is_within(tolerance, p, ring[start], ring[end]))
      start = end
    }
  }
}
