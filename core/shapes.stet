// The shapes that go into a file, and come back out of it.

// Coordinates are whole numbers, so that it's certain whether two outlines share a point.
pub data Point { x: i32, y: i32 }

pub const zero = Point { x: 0, y: 0 }

// One closed outline. Its last point joins its first, and it may run in either direction.
pub data Ring { points: List<Point>, is_hole: Bool = false }

pub data District { name: Text, rings: List<Ring> }

// A rectangle, with its edges included.
pub data Bounds { low: Point, high: Point }

// The bounds of no points at all. They overlap nothing, and add nothing to other bounds.
pub const nowhere = Bounds {
  low: Point { x: i32.max_value(), y: i32.max_value() },
  high: Point { x: i32.min_value(), y: i32.min_value() },
}

pub fn Bounds.overlaps(self, other: Bounds) -> Bool {
  (max(@low.x, other.low.x) <= min(@high.x, other.high.x))
    & (max(@low.y, other.low.y) <= min(@high.y, other.high.y))
}

pub fn Bounds.covers(self, other: Bounds) -> Bool { @joined(other) == self }

// The larger of its width and its height.
pub fn Bounds.extent(self) -> Int { max(Int(@high.x) - @low.x, Int(@high.y) - @low.y) }

// Returns the smallest rectangle around both.
pub fn Bounds.joined(self, other: Bounds) -> Bounds {
  low = Point { x: min(@low.x, other.low.x), y: min(@low.y, other.low.y) }
  Bounds { low, high: Point { x: max(@high.x, other.high.x), y: max(@high.y, other.high.y) } }
}

// A number that identifies the point, and orders points by x and then by y.
pub fn Point.key(self) -> Int { Int(@x) * (1 << 32) + (Int(@y) + (1 << 31)) }

// Adds up the shoelace formula along a path. Over a closed path, that's twice the area that's
// enclosed, and it's positive if the inside is on the left when y points up.
pub fn swept_area(path: [Point]) -> i128 {
  var total = i128(0)
  for i in 1..path.size { total += swept_by(path[i - 1], path[i]) }
  total
}

pub inline fn swept_by(a: Point, b: Point) -> i128 { i128(Int(a.x) * b.y) - Int(b.x) * a.y }

// Twice the area of the triangle. It's positive if c is on the left of the line from a to b, and 0
// if it's on that line.
pub inline fn cross(a: Point, b: Point, c: Point) -> i128 {
  i128(Int(b.x) - a.x) * (Int(c.y) - a.y) - i128(Int(b.y) - a.y) * (Int(c.x) - a.x)
}

pub inline fn copy_backward(edit out: [Point], points: [Point]) {
  require out.size == points.size
  claim out == points.reversed()

  for i in 0..out.size { out[i] = points[points.size - 1 - i] }
}
