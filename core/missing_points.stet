// Finds the places where two outlines run along one line, but only one of them has a point.
//
// Borders are matched by their points, so these wouldn't be shared. The two would be simplified
// apart and open a crack, and a group's edge would keep them both.

import parallel

import ./shapes { District, Point, Ring }

// How many edges ahead their points are prefetched.
const lookahead = 16

// The edge that starts at `lines[line][at]` passes over `point`.
pub data Miss { line: u32, at: u32, point: Point }

// `fingerprint` is a hash of the endless line that the edge is on.
data Edge { fingerprint: Int, line: u32, at: u32 }

// Returns a place where an edge passes over a point, though another edge along it ends there.
pub fn find(lines: [List<Point>]) -> Miss? {
  each_miss(lines, miss => fail miss) catch miss { return miss }
  none
}

// Returns the districts with each missing point added to the edges that pass over it.
pub fn add(take districts: List<District>) -> List<District> {
  var complete = take districts, lines = List<List<Point>>(), misses = List<Miss>()
  for district in complete {
    for ring in district.rings { lines.push(ring.points + ring.points.first_items(1).list()) }
  }

  each_miss(lines, miss => misses.push(miss))
  misses.sort_by(miss => (miss.line, miss.at))

  var line = 0, rest = misses[..]
  for edit district in complete {
    for edit ring in district.rings {
      count = rest.partition_point(miss => miss.line == line)
      if count > 0 { ring.points = with_points(ring, rest[..count]) }
      (line, rest) = (line + 1, rest[count..])
    }
  }

  complete
}

fn with_points(ring: Ring, misses: [Miss]) -> List<Point> {
  var points = List<Point>(), done = 0
  for miss in misses {
    points.extend(ring.points[done..miss.at + 1])
    points.push(miss.point)
    done = miss.at + 1
  }

  points.extend(ring.points[done..])
  points
}

// Visits each edge's missing points, in order from the edge's start.
fn each_miss<E>(lines: [List<Point>], visit: fn(Miss) fails E) fails E {
  var edges = List<Edge>()
  edges.reserve(lines.sum(points => points.size))
  for line, points in lines {
    for at in 0..points.size - 1 {
      if points[at] == points[at + 1] { continue }
      fingerprint = Course.of(points[at], points[at + 1]).fingerprint()
      edges.push(Edge { fingerprint, line: u32(line), at: u32(at) })
    }
  }

  parallel.sort_by_int(edit edges, edge => edge.fingerprint)

  var start = 0, scratch = List<Extent>()
  for end in 1..=edges.size {
    if edges.get(end + lookahead) is some(coming) { lines[coming.line].prefetch(coming.at) }
    if end < edges.size and edges[end].fingerprint == edges[start].fingerprint { continue }
    run = edges[start..end]
    if run.size > 1 and may_overlap(lines, run, edit scratch) { visit_run(lines, run, visit) }
    start = end
  }
}

// The keys of an edge's ends. On one line, the order of the points' keys is their order along it.
data Extent { low: Int, high: Int }

// Returns false if any two of the edges are either apart or the same, as nearly all are. It's much
// quicker than `visit_run`.
fn may_overlap(lines: [List<Point>], edges: [Edge], edit extents: List<Extent>) -> Bool {
  extents.clear()
  for edge in edges {
    (a, b) = (lines[edge.line][edge.at].key(), lines[edge.line][edge.at + 1].key())
    extents.push(Extent { low: min(a, b), high: max(a, b) })
  }

  extents.sort_by_int(extent => extent.low)
  (extents.size - 1).any_below(i => {
    extents[i].high > extents[i + 1].low and extents[i] != extents[i + 1]
  })
}

// The edges have one fingerprint, but that doesn't make it certain that they're on one line.
fn visit_run<E>(lines: [List<Point>], edges: [Edge], visit: fn(Miss) fails E) fails E {
  var spans = edges.map(edge => {
    (start, end) = (lines[edge.line][edge.at], lines[edge.line][edge.at + 1])
    Span { course: Course.of(start, end), start, end, edge }
  })

  spans.sort_by(span => (span.course.dx, span.course.dy, span.course.offset))
  for along in spans.chunks_by(span => span.course) {
    var stops = List<Point>()
    for span in along { stops.extend([span.start, span.end]) }
    stops.sort_by_int(point => point.key())
    stops.dedup()

    for Span { start, end, edge, .. } in along {
      first = stops.partition_point(stop => stop.key() < start.key())
      last = stops.partition_point(stop => stop.key() < end.key())
      for step in 1..(last - first).abs() {
        point = stops[first + step * (last - first).sign()]
        visit(Miss { line: edge.line, at: edge.at, point })
      }
    }
  }
}

data Span { course: Course, start: Point, end: Point, edge: Edge }

// An endless line, in a form that's the same for any two of its points. (dx, dy) is its shortest
// whole step in the direction of rising keys, and `offset` tells it from the lines parallel to it.
pub data Course { dx: Int, dy: Int, offset: i128 }

pub fn Course.of(a: Point, b: Point) -> Course {
  require a != b

  (run, rise) = (Int(b.x) - a.x, Int(b.y) - a.y)
  steps = if a.key() < b.key() { run.gcd(rise) } else { -run.gcd(rise) }
  (dx, dy) = (run / steps, rise / steps)
  Course { dx, dy, offset: i128(dx) * a.y - i128(dy) * a.x }
}

pub fn Course.fingerprint(self) -> Int {
  odd: u64 = 0x9e37_79b9_7f4a_7c15
  Int((((u64.wrap(@dx) *% odd +% u64.wrap(@dy)) *% odd +% u64.wrap(@offset)) *% odd) >> 31)
}
