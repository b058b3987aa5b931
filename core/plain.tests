// Slow and obvious geometry, which the tests judge the package by. It calls none of its code.

import ./shapes { Point }

// Returns the squared distance from p to the segment between a and b, as an exact fraction. The
// coordinates have to fit in 30 bits.
pub fn squared_distance(p: Point, a: Point, b: Point) -> (i128, i128) {
  (dx, dy) = (i128(b.x) - a.x, i128(b.y) - a.y)
  (x, y) = (i128(p.x) - a.x, i128(p.y) - a.y)
  length = dx * dx + dy * dy
  if x * dx + y * dy <= 0 { return (x * x + y * y, 1) }
  if x * dx + y * dy >= length { return ((x - dx) * (x - dx) + (y - dy) * (y - dy), 1) }
  ((x * dy - y * dx) * (x * dy - y * dx), length)
}

pub fn is_within(tolerance: Int, p: Point, a: Point, b: Point) -> Bool {
  (top, bottom) = squared_distance(p, a, b)
  top <= bottom * tolerance * tolerance
}

// Douglas and Peucker's method, as textbooks give it. A tie goes to the point nearest the middle.
pub fn simplified(line: [Point], tolerance: Int) -> List<Point> {
  (first, last) = (line[0], line[line.size - 1])
  if line.all(point => is_within(tolerance, point, first, last)) { return [first, last] }

  var best = 1
  for at in 2..line.size - 1 {
    (top, bottom) = squared_distance(line[at], first, last)
    (best_top, best_bottom) = squared_distance(line[best], first, last)
    is_nearer_middle = (2 * at - (line.size - 1)).abs() < (2 * best - (line.size - 1)).abs()
    lead = top * best_bottom - best_top * bottom
    if lead > 0 or (lead == 0 and is_nearer_middle) { best = at }
  }

  simplified(line[..best + 1], tolerance) + simplified(line[best..], tolerance)[1..].list()
}

// Twice a ring's area, by trapezoids. It's negative if the ring runs clockwise.
pub fn twice_area(ring: [Point]) -> i128 {
  var total = i128(0)
  for i, a in ring {
    b = ring[(i + 1) % ring.size]
    total += (i128(a.x) - b.x) * (i128(a.y) + b.y)
  }

  total
}
