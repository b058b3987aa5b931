// Prepares the districts' rings to be cut, by setting their repeated points aside.

import parallel

import ./shapes { Bounds, District, Point }

// Points are numbered with u32s.
pub const max_points = 0xffff_ffff

// A ring, which is only copied if it has repeats. `is_closed` and `repeats` are as in `Circuit`.
pub data CleanRing {
  given: [Point],
  cleaned: List<Point>,
  is_closed: Bool,
  repeats: List<Size>,
  bounds: Bounds?,

  // How far it goes from side to side, in all.
  travel: F64,
}

// Returns the ring's points, without any that's the same as the one before it.
pub inline fn CleanRing.points(self) -> [Point] {
  all = if @repeats.is_empty() { @given } else { @cleaned[..] }
  all[..all.size - Int(@is_closed)]
}

// Returns every ring of every district, in order.
pub fn clean(districts: [District]) -> List<CleanRing> {
  var rings = List<[Point]>()
  for district in districts {
    for ring in district.rings { rings.push(ring.points) }
  }

  var all = List<CleanRing>(), measures = parallel.map(rings, points => measure(points))
  all.reserve_exact(rings.size)
  for i, given in rings {
    is_closed = not given.is_empty() and given.first() == given.last()
    edit found = measures[i]
    all.push(CleanRing {
      given,
      cleaned: found.cleaned.take(),
      is_closed,
      repeats: found.repeats.take(),
      bounds: found.bounds,
      travel: found.travel,
    })
  }

  all
}

type Measure {
  cleaned: List<Point> = [],
  repeats: List<Size> = [],
  bounds: Bounds? = none,
  travel: F64 = 0.0,
}

simd fn measure(points: [Point]) -> Measure {
  first = points.first() else return Measure {}
  var left = first.x, right = first.x, bottom = first.y, top = first.y
  var travel = u64(0), has_repeats = u32(0)
  for i in 1..points.size {
    (a, b) = (points[i - 1], points[i])
    (left, right, bottom, top) = (min(left, b.x), max(right, b.x), min(bottom, b.y), max(top, b.y))
    has_repeats |= u32((a.x == b.x) & (a.y == b.y))
    travel += u64((Int(a.x) - b.x).abs())
  }

  bounds = Bounds { low: Point { x: left, y: bottom }, high: Point { x: right, y: top } }
  closing = (Int(points[points.size - 1].x) - first.x).abs()
  var found = Measure { bounds, travel: F64(travel) + F64(closing) }
  if has_repeats == 0 { return found }

  var done = 0
  found.cleaned.reserve_exact(points.size)
  for at in 1..points.size {
    if points[at] != points[at - 1] { continue }
    found.cleaned.extend(points[done..at])
    found.repeats.push(found.cleaned.size)
    done = at + 1
  }

  found.cleaned.extend(points[done..])
  found
}
