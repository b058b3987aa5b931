// The shapes that go into a file, and come back out of it.

// Coordinates are whole numbers, so that it's certain whether two outlines share a point.
pub data Point { x: i32, y: i32 }

// One closed outline. Its last point joins its first, and it may run in either direction.
pub data Ring { points: List<Point>, is_hole: Bool = false }

pub data District { name: Text, rings: List<Ring> }

// A number that identifies the point, and orders points by x and then by y.
pub fn Point.key(self) -> Int { Int(@x) * (1 << 32) + (Int(@y) + (1 << 31)) }

// Adds up the shoelace formula along a path. Over a closed path, that's twice the area that's
// enclosed, and it's positive if the inside is on the left when y points up.
pub fn swept_area(path: [Point]) -> i128 {
  var total = i128(0)
  for i in 1..path.size {
    total += i128(Int(path[i - 1].x) * path[i].y) - Int(path[i].x) * path[i - 1].y
  }

  total
}
