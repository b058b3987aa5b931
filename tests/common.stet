// What the tests share with the scripts in test/, which can't import a .tests file.

import onemap { Atlas, Detail, District, InMemory, Point, Ring }

// No two points are this far apart, so it only keeps those that are always drawn.
pub const huge_tolerance = 1 << 40
pub const coarsest = Detail.tolerance(huge_tolerance)

pub fn atlas_of(districts: [District]) -> Atlas<InMemory> {
  onemap.open_bytes(onemap.pack(districts))
}

// Returns a district between each line and the next, named by its number. If the lines go from left
// to right and from the bottom up, the rings run counterclockwise.
pub fn strips_between(lines: [List<Point>]) -> List<District> {
  List.filled_by(lines.size - 1, k => District {
    name: "{k}",
    rings: [Ring { points: lines[k] + lines[k + 1].reversed() }],
  })
}

// Returns strips on top of each other, each `height` high, that all follow one curve. That has a
// point every `step` units, at each of these heights.
pub fn parallel_strips(count: Size, curve: [Int], step: Int, height: Int) -> List<District> {
  strips_between(List.filled_by(count + 1, k => {
    List.filled_by(curve.size, i => Point { x: i32(step * i), y: i32(curve[i] + height * k) })
  }))
}

// Returns one district, whose ring follows the curve and comes back by a corner far below it.
pub fn island(size: Size, curve: fn(Int) -> (Int, Int)) -> List<District> {
  var points = List.filled_by(size, i => {
    (x, y) = curve(i)
    Point { x: i32(x), y: i32(y) }
  })

  points.push(Point { x: 7, y: -1_000_000_007 })
  [District { name: "Island", rings: [Ring { points }] }]
}

// Returns the sign of each ring's area, which is 1 if it runs counterclockwise. It judges the
// package, so it calls none of its code.
pub fn ways_of(districts: [District]) -> List<i128> {
  districts.flat_map(district => district.rings.map(ring => {
    var area = i128(0)
    for i, a in ring.points {
      b = ring.points[(i + 1) % ring.points.size]
      area += (i128(a.x) - b.x) * (i128(a.y) + b.y)
    }

    area.sign()
  }))
}
