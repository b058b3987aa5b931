// Cuts the districts' outlines at their junctions, and keeps one copy of each border.

import parallel

import ./bands { Piece }
import ./cleaning { CleanRing, max_points }
import ./junctions { Finder, Visit }
import ./missing_check { Checker }
import ./shapes { District, Point }
import ./workload

// Why a map can't be packed.
pub type BadMap =
  | duplicate_name(Text)
  | too_few_points(district: Text, ring: Size)
  | missing_point(district: Text, point: Point)
  | too_many_points

BadMap is Shown {
  fn text(self) -> Text {
    match self {
      :duplicate_name(name) => "two districts are named {name}"
      :too_few_points(district, ring) => "ring {ring} of {district} has fewer than three points"
      :missing_point(district, point) => {
        "an edge of {district} passes ({point.x}, {point.y}), where another edge along it ends, "
          + "without a point there. add_missing_points adds such points"
      }
      :too_many_points => "the map has more than {max_points} points"
    }
  }
}

// One ring's use of a border.
pub data Side { border: u32, is_reversed: Bool }

// The side that goes the other way along the same border.
pub inline fn Side.turned(self) -> Side { @turned_if(true) }

pub inline fn Side.turned_if(self, is_backward: Bool) -> Side {
  Side { border: @border, is_reversed: @is_reversed != is_backward }
}

// The sides are numbered from 0 up to twice the number of borders, for tables that go by side.
pub inline fn Side.number(self) -> Int { 2 * Int(@border) + Int(@is_reversed) }

pub inline fn Side.numbered(number: Int) -> Side {
  Side { border: u32(number / 2), is_reversed: number % 2 == 1 }
}

// What `shapes.swept_area` gives for a border. Each of its edges sweeps less than 2^63, and it has
// fewer than 2^32 of them.
pub type Area = i128 where -area_limit < it < area_limit
const area_limit = i128(1) << 95

// Returns twice the area of the ring that has these sides, which is negative if it runs clockwise.
// `areas` goes by the borders' numbers.
pub inline fn swept_area(sides: [Side], areas: [Area]) -> i128 {
  var total = i128(0)
  for done, side in sides {
    invariant -done * area_limit <= total <= done * area_limit

    total += if side.is_reversed { -areas[side.border] } else { areas[side.border] }
  }

  total
}

// A ring, as the borders that it follows. The last three fields restore it exactly as it was given.
pub data Circuit {
  sides: List<Side> = [],
  is_hole: Bool,

  // How many points came before the first side, not counting repeats.
  lead: Size = 0,

  // Whether it ended by returning to its first point, as a ring in GeoJSON does.
  is_closed: Bool = false,

  // For each point that only repeated the one before it, how many others came earlier.
  repeats: List<Size> = [],
}

// Each border runs from one junction to the next, and includes both.
pub data Network { borders: List<Stretch>, districts: List<List<Circuit>> }

pub fn Network.lines(self, rings: [CleanRing]) -> List<List<Point>> {
  @borders.map(border => {
    var points = List<Point>()
    border.append_to(edit points, rings)
    points
  })
}

// Returns the number of the first district that follows this border.
pub fn Network.first_user(self, border: Size) -> Size {
  @districts.find_where(circuits => {
    circuits.any(circuit => circuit.sides.any(side => side.border == border))
  }) else panic("every border came from a ring")
}

// Returns every ring of every district, in order.
pub fn rings_of(districts: [District]) -> List<CleanRing> fails BadMap {
  rings = cleaning.clean(districts)
  var next = 0
  for district in districts {
    for number in 0..district.rings.size {
      if rings[next].points().size < 3 { fail :too_few_points(district.name, number) }
      next += 1
    }
  }

  if rings.sum(ring => ring.points().size) > max_points { fail :too_many_points }
  rings
}

// `stops` has each ring's junctions, as positions in it, and `has_junction` says whether those are
// more than a stand-in. `has_miss` is whether any edge has a missing point.
pub data Survey { stops: List<List<u32>>, has_junction: List<Bool>, has_miss: Bool }

// Returns the districts' rings, and what a survey finds in them.
pub fn survey_map(districts: [District]) -> (List<CleanRing>, Survey) fails BadMap {
  tested claim if succeeds and result.0.sum(ring => ring.points().size) <= 100 {
    junctions.are_stops(result.1.stops, result.0)
  }

  rings = rings_of(districts)
  found = survey(rings, bands.divide(rings))
  (rings, found)
}

// `pieces` is what `bands.divide` gives.
pub fn survey(rings: [CleanRing], pieces: [Piece]) -> Survey {
  bins = pieces.chunks_by(piece => piece.bin)

  // Each batch has to make tables of its own, so there are few.
  cuts = workload.batches(bins.size, 16, bin => bins[bin].sum(piece => Int(piece.count)))
  found = parallel.filled_by(cuts.size - 1, k => {
    var finder = Finder.new(), checker = Checker.new(), visits = List<Visit>(), has_miss = false
    for bin in bins[cuts[k]..cuts[k + 1]] {
      finder.search(rings, bin, edit visits, edit checker)
      if checker.finish() { has_miss = true }
    }

    (visits, has_miss)
  })

  var stops = List.filled(rings.size, List<u32>())
  for (visits, _) in found {
    for visit in visits { stops[visit.ring].push(visit.at) }
  }

  has_junction = stops.map(list => not list.is_empty())
  stops.parallel_each((ring, edit list) => {
    if list.is_empty() { list = junctions.leftmost(rings[ring]) } else { list.sort() }
  })

  Survey { stops, has_junction, has_miss: found.any(((_, has_miss)) => has_miss) }
}

// `stops` has each ring's junctions.
pub fn cut(districts: [District], rings: [CleanRing], stops: [List<u32>]) -> Network {
  var cutter = Cutter {}, next = 0
  cutter.by_first_step.reserve(stops.sum(list => list.size) + stops.size)
  circuits = districts.map(district => district.rings.map(given => {
    ring = rings[next]
    sides = cutter.cut_ring(u32(next), ring.points(), stops[next])
    lead = stops[next][0]
    next += 1
    Circuit {
      sides,
      is_hole: given.is_hole,
      lead,
      is_closed: ring.is_closed,
      repeats: ring.repeats,
    }
  }))

  Network { borders: take cutter.borders, districts: circuits }
}

// A border, as the first ring to follow it does: from its point `start`, for this many edges.
pub data Stretch { ring: u32, start: u32, edges: u32, first: Point, last: Point }

// Appends the border's points, with both of its ends.
pub fn Stretch.append_to(self, edit out: List<Point>, rings: [CleanRing]) {
  points = rings[@ring].points()
  end = Int(@start) + @edges + 1
  out.extend(points[@start..min(end, points.size)])
  out.extend(points[..max(end - points.size, 0)])
}

// The first step from a junction decides the whole border, so that's what `by_first_step` is keyed
// by. It has an entry for each end.
type Cutter { borders: List<Stretch> = [], by_first_step: Map<(Point, Point), Side> = Map() }

fn Cutter.cut_ring(edit self, ring: u32, points: [Point], stops: [u32]) -> List<Side> {
  List.filled_by(stops.size, i => {
    (start, end) = (Int(stops[i]), Int(stops.get(i + 1) else stops[0]))
    second = points[if start + 1 == points.size { 0 } else { start + 1 }]
    new = Side { border: u32(@borders.size), is_reversed: false }
    side = copy @by_first_step.get_or_insert((points[start], second), new)
    if side == new {
      last_step = (points[end], points[(if end == 0 { points.size } else { end }) - 1])
      _ = @by_first_step.get_or_insert(last_step, Side { ..new, is_reversed: true })
      edges = if end > start { end - start } else { end + points.size - start }
      @borders.push(Stretch {
        ring,
        start: u32(start),
        edges: u32(edges),
        first: points[start],
        last: points[end],
      })
    }

    side
  })
}

// Turns the points that a circuit's sides pass through, at full detail, into the original ring.
pub fn restore(
  take points: List<Point>,
  lead: Size,
  is_closed: Bool,
  repeats: [Size],
) -> List<Point> {
  var ring = take points
  ring.rotate_right(lead)
  with_repeats(ring, is_closed, repeats)
}

// Puts back a ring's closing point, and the points that only repeated the one before them.
pub fn with_repeats(take points: List<Point>, is_closed: Bool, repeats: [Size]) -> List<Point> {
  var ring = take points
  if is_closed { ring.push(copy ring[0]) }
  if repeats.is_empty() { return ring }

  var restored = List<Point>(), done = 0
  restored.reserve_exact(ring.size + repeats.size)
  for earlier in repeats {
    restored.extend(ring[done..earlier])
    restored.push(ring[earlier - 1])
    done = earlier
  }

  restored.extend(ring[done..])
  restored
}
