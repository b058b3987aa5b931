// Says which rings are specks, in the plainest way and for one size at a time. It calls none of the
// package's code.

import ./plain
import ./plain_pack
import ./shapes { District, Point, Ring }

data Listed { district: Int, points: List<Point>, is_hole: Bool, is_largest: Bool }

// Returns whether each ring of each district is left out.
pub fn find(districts: [District], size: Int) -> List<List<Bool>> {
  var rings = List<Listed>()
  for district, each in districts {
    largest = largest_of(each.rings)
    for i, Ring { points, is_hole } in each.rings {
      corners = plain_pack.corners(points)
      rings.push(Listed { district, points: corners, is_hole, is_largest: i == largest })
    }
  }

  junctions = plain_pack.junctions_of(rings.map(ring => ring.points))
  var goes = rings.map(ring => {
    extent_of(ring.points) < size
      and not ring.is_largest
      and not ring.points.any(point => junctions.has(point))
      and not rings.any(other => is_shared(ring, other))
  })

  loop {
    still =
      List.filled_by(rings.size, i => goes[i] and not holds_one_that_stays(rings[i], rings, goes))
    if still == goes { break }
    goes = still
  }

  var next = 0
  districts.map(district => district.rings.map(_ => {
    next += 1
    goes[next - 1]
  }))
}

pub fn extent_of(points: [Point]) -> Int {
  bounds = plain.bounds_of(points)
  max(Int(bounds.high.x) - bounds.low.x, Int(bounds.high.y) - bounds.low.y)
}

fn largest_of(rings: [Ring]) -> Int {
  var best = -1, best_area = i128(-1)
  for i, ring in rings {
    if ring.is_hole and rings.any(other => not other.is_hole) { continue }
    area = plain.twice_area(ring.points).abs()
    if area > best_area { (best, best_area) = (i, area) }
  }

  best
}

// A ring with no junction only has a point in common with one that has its whole course.
fn is_same(ring: Listed, other: Listed) -> Bool { other.points.has(ring.points[0]) }

fn is_shared(ring: Listed, other: Listed) -> Bool {
  not ring.is_hole
    and not other.is_hole
    and ring.district != other.district
    and is_same(ring, other)
}

fn holds_one_that_stays(ring: Listed, rings: [Listed], goes: [Bool]) -> Bool {
  rings.size.any_below(i => {
    not goes[i] and (is_same(ring, rings[i]) or plain.is_inside(rings[i].points, ring.points))
  })
}
