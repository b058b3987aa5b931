// Slow and obvious geometry, which the tests judge the package by. It calls none of its code.

import ./shapes { Bounds, Point }

// Returns the squared distance from p to the segment between a and b, as an exact fraction. The
// coordinates have to fit in 30 bits.
pub fn squared_distance(p: Point, a: Point, b: Point) -> (i128, i128) {
  (dx, dy) = (i128(b.x) - a.x, i128(b.y) - a.y)
  (x, y) = (i128(p.x) - a.x, i128(p.y) - a.y)
  length = dx * dx + dy * dy
  if x * dx + y * dy <= 0 { return (x * x + y * y, 1) }
  if x * dx + y * dy >= length { return ((x - dx) * (x - dx) + (y - dy) * (y - dy), 1) }
  ((x * dy - y * dx) * (x * dy - y * dx), length)
}

pub fn is_within(tolerance: Int, p: Point, a: Point, b: Point) -> Bool {
  (top, bottom) = squared_distance(p, a, b)
  top <= bottom * tolerance * tolerance
}

// Douglas and Peucker's method, as textbooks give it. A tie goes to the point nearest the middle.
pub fn simplified(line: [Point], tolerance: Int) -> List<Point> {
  (first, last) = (line[0], line[line.size - 1])
  if line.all(point => is_within(tolerance, point, first, last)) { return [first, last] }

  var best = 1
  for at in 2..line.size - 1 {
    (top, bottom) = squared_distance(line[at], first, last)
    (best_top, best_bottom) = squared_distance(line[best], first, last)
    is_nearer_middle = (2 * at - (line.size - 1)).abs() < (2 * best - (line.size - 1)).abs()
    lead = top * best_bottom - best_top * bottom
    if lead > 0 or (lead == 0 and is_nearer_middle) { best = at }
  }

  simplified(line[..best + 1], tolerance) + simplified(line[best..], tolerance)[1..].list()
}

// Twice a ring's area, by trapezoids. It's negative if the ring runs clockwise.
pub fn twice_area(ring: [Point]) -> i128 {
  var total = i128(0)
  for i, a in ring {
    b = ring[(i + 1) % ring.size]
    total += (i128(a.x) - b.x) * (i128(a.y) + b.y)
  }

  total
}

pub fn bounds_of(points: [Point]) -> Bounds {
  var low = points[0], high = points[0]
  for Point { x, y } in points {
    low = Point { x: min(low.x, x), y: min(low.y, y) }
    high = Point { x: max(high.x, x), y: max(high.y, y) }
  }

  Bounds { low, high }
}

// Whether the first ring is inside the second, by the rule in NOTES.md. It counts the edges that
// pass over the first ring's start. Where that's a tie, the next point decides.
pub fn is_inside(inner: [Point], outer: [Point]) -> Bool {
  if bounds_of(inner.list() + outer.list()) != bounds_of(outer) { return false }

  (start, next) = (inner[0], inner[1])
  var winding = 0
  for i, a in outer {
    b = outer[(i + 1) % outer.size]
    (left, right) = if a.x < b.x { (a, b) } else { (b, a) }
    is_across = (left.x, left.x) <= (start.x, next.x) and (start.x, next.x) < (right.x, right.x)
    is_over = (twice_area([left, right, start]), twice_area([left, right, next])) < (0, 0)
    if is_across and is_over {
      winding += if a == left { 1 } else { -1 }
    }
  }

  winding != 0
}
