// Makes up maps of islands, with lakes, enclaves and more islands in them.

import random { Rng }

import ./missing_points
import ./shapes { District, Point, Ring }

// No ring is wider or higher than this.
const plot_size = 96

// Returns a size that's that of some rings, or just above it.
pub fn speck_size(seed: Int) -> Size { (plot_size >> (seed % 5)) + seed / 5 % 2 }

// The plots are in a row, and some have a side or a corner in common. If `may_cross`, they overlap
// instead, and any ring may be a hole, so a district can have nothing else.
pub fn make(seed: Int, may_cross: Bool) -> List<District> {
  var rng = random.new(seed)
  var districts =
    List.filled_by(rng.between(1, 4), number => District { name: "{number}", rings: [] })
  var x = 0
  for _ in 0..rng.between(1, 6) {
    size = plot_size >> rng.below(4)
    add_island(x, size * rng.below(2), size, rng.below(districts.size), edit districts, edit rng)
    x += if may_cross { rng.below(20) } else { size + rng.below(3) }
  }

  for edit district in districts {
    rng.shuffle(edit district.rings)
    for edit ring in district.rings {
      if may_cross and rng.chance(0.2) { ring.is_hole = not ring.is_hole }
      ring.points.rotate_left(rng.below(ring.points.size))
      if rng.chance(0.5) { ring.points.reverse() }
      if rng.chance(0.1) { ring.points.insert(1, copy ring.points[1]) }
      if rng.chance(0.2) { ring.points.push(copy ring.points[0]) }
    }
  }

  missing_points.add(districts)
}

fn add_island(x: Int, y: Int, size: Int, owner: Int, edit districts: [District], edit rng: Rng) {
  districts[owner].rings.push(Ring { points: outline(x, y, size, edit rng) })
  add_lake(x, y, size, owner, edit districts, edit rng)
}

// An enclave may fill it, or it may have an island.
fn add_lake(x: Int, y: Int, size: Int, owner: Int, edit districts: [District], edit rng: Rng) {
  if size < 12 or rng.chance(0.3) { return }
  (left, bottom, width) = (x + size / 4, y + size / 4, size / 2)
  shore = outline(left, bottom, width, edit rng)
  districts[owner].rings.push(Ring { points: shore, is_hole: true })

  other = rng.below(districts.size)
  if rng.chance(0.4) {
    districts[other].rings.push(Ring { points: shore })
    add_lake(left, bottom, width, other, edit districts, edit rng)
  } else if width >= 12 and rng.chance(0.7) {
    add_island(left + width / 4, bottom + width / 4, width / 2, other, edit districts, edit rng)
  }
}

// Returns a square, some of whose sides are dented by less than a quarter of its size.
fn outline(x: Int, y: Int, size: Int, edit rng: Rng) -> List<Point> {
  var points = List<Point>(), corner = (x, y)
  for (dx, dy) in [(1, 0), (0, 1), (-1, 0), (0, -1)] {
    points.push(Point { x: i32(corner.0), y: i32(corner.1) })
    if rng.chance(0.4) {
      (along, depth) = (size / 2, rng.below(size / 4))
      points.push(Point {
        x: i32(corner.0 + dx * along - dy * depth),
        y: i32(corner.1 + dy * along + dx * depth),
      })
    }

    corner = (corner.0 + dx * size, corner.1 + dy * size)
  }

  points
}
