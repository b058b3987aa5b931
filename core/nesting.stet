// Finds the rings that have any of some other rings inside them.
//
// Of two rings that don't cross, one is inside the other if any part of it is. So each is looked
// for by the start of its first edge. Those points are halved over and over, and each half is only
// given the rings that come near it, less the points that make no difference there. So a long coast
// isn't walked once for each island near it.

import parallel

import ./shapes { Bounds, Point, cross, nowhere }

// A ring's first edge, and its bounds.
pub data Probe { start: Point, end: Point, bounds: Bounds }

// A ring that may have others inside it. It keeps its bounds when it sheds points.
pub data Suspect { number: u32, points: [Point], bounds: Bounds }

// This many probes are each tried in each ring.
const few_probes = 8

// If this many edges go right across a cell, it's halved along them, so that each half has fewer.
const many_edges = 16

// If a cell's rings have this many points left, its halves are worth a core each.
const many_points = 1 << 15

// Sets `is_found` at the number of each suspect that has a probe's ring inside it. The two may
// touch, but can't have a point or a stretch of an edge in common. `slant` is the axis that these
// probes were divided from others on, unless that was x or y.
//
// allow(may-not-terminate): both halves have probes, so each has fewer.
pub fn search(
  suspects: [Suspect],
  edit probes: [Probe],
  edit is_found: [Bool],
  slant: Axis = no_axis,
) {
  if probes.is_empty() { return }
  cell = Cell.around(probes, slant)
  is_last = probes.size <= few_probes or cell.box.low == cell.box.high
  var near = List<Suspect>(), view = View {}
  for suspect in suspects {
    if not cell.box.overlaps(suspect.bounds) or is_found[suspect.number] { continue }
    if is_last {
      is_found[suspect.number] = probes.any(probe => is_inside(probe, suspect))
    } else if slant == no_axis and is_lost_in(cell.box, suspect.bounds) {
      near.push(suspect)
    } else if view.add(suspect, cell) is :all_around {
      is_found[suspect.number] = probes.any(probe => suspect.bounds.covers(probe.bounds))
    }
  }

  for Seen { number, start, end, bounds } in view.rings {
    near.push(Suspect { number, points: view.points[start..end], bounds })
  }

  if near.is_empty() { return }
  (middle, next) = divide(edit probes, cell.box, view.slant())
  if view.points.size < many_points {
    search(near, edit probes[..middle], edit is_found, next)
    search(near, edit probes[middle..], edit is_found, next)
    return
  }

  halves = parallel.map_parts(edit probes, [0, middle, probes.size], (_, edit half) => {
    var found = List.filled(is_found.size, false)
    search(near, edit half, edit found, next)
    found
  })

  for i, edit found in is_found { found = found or halves[0][i] or halves[1][i] }
}

// Whether a ring would shed nothing for this box, or is too small for that to be worth it yet.
inline fn is_lost_in(box: Bounds, ring: Bounds) -> Bool {
  4 * ring.extent() <= box.extent() or box.covers(ring)
}

// Halves the probes on the slant if that parts them, and otherwise on the box's longer side.
// Returns where the second half starts, and the slant if it was used.
fn divide(edit probes: [Probe], box: Bounds, slant: Axis) -> (Int, Axis) {
  if slant != no_axis {
    span = slant.span_of(probes)
    if span.low < span.high { return (halve(edit probes, slant, span), slant) }
  }

  is_wide = Int(box.high.x) - box.low.x == box.extent()
  axis = Axis { x: i32(is_wide), y: i32(not is_wide) }
  span = Span { low: axis.measure(box.low), high: axis.measure(box.high) }
  (halve(edit probes, axis, span), no_axis)
}

// A direction to measure points in. It's short enough that any point's measure fits in an Int.
pub data Axis { x: i32, y: i32 }

const no_axis = Axis { x: 0, y: 0 }

// Returns one that's at right angles to the edge, or nearly. Only the search's speed depends on
// that.
fn Axis.across(a: Point, b: Point) -> Axis {
  (dx, dy) = (Int(b.x) - a.x, Int(b.y) - a.y)
  shift = max(max(dx.abs(), dy.abs()).bit_width() - 29, 0)
  Axis { x: i32(dy >> shift), y: i32(-dx >> shift) }
}

inline fn Axis.measure(self, point: Point) -> Int { Int(@x) * point.x + Int(@y) * point.y }

// The least and the most that some probes' starts measure.
data Span { low: Int, high: Int }

fn Axis.span_of(self, probes: [Probe]) -> Span {
  var low = Int.max_value(), high = Int.min_value()
  for probe in probes {
    (low, high) = (min(low, @measure(probe.start)), max(high, @measure(probe.start)))
  }

  Span { low, high }
}

// Moves the probes in the span's lower half to the front, and returns how many those are.
fn halve(edit probes: [Probe], axis: Axis, span: Span) -> Int {
  var count = 0
  for i in 0..probes.size {
    is_low = axis.measure(probes[i].start) <= (span.low + span.high) >> 1
    probes.swap(count, i)
    count += Int(is_low)
  }

  count
}

// The part of a box that's within a span along the slant. `sample` is a point in it.
data Cell { box: Bounds, slant: Axis, span: Span, sample: Point }

fn Cell.around(probes: [Probe], slant: Axis) -> Cell {
  var box = nowhere
  for probe in probes {
    box = box.joined(Bounds { low: probe.start, high: probe.start })
  }

  span = if slant == no_axis { Span { low: 0, high: 0 } } else { slant.span_of(probes) }
  Cell { box, slant, span, sample: probes[0].start }
}

// Returns a bit for each of the cell's sides that the point is beyond.
inline fn Cell.sides_past(self, point: Point) -> u8 {
  (low, high, measure) = (@box.low, @box.high, @slant.measure(point))
  u8(point.x < low.x)
    | (u8(point.x > high.x) << 1)
    | (u8(point.y < low.y) << 2)
    | (u8(point.y > high.y) << 3)
    | (u8(measure < @span.low) << 4)
    | (u8(measure > @span.high) << 5)
}

// The rings that may pass through a cell, each with enough points to wind around all of the cell as
// it did. `crossings` has the end of each edge that may go right across, as a position in `points`.
type View { rings: List<Seen> = [], points: List<Point> = [], crossings: List<Int> = [] }

data Seen { number: u32, start: Int, end: Int, bounds: Bounds }

type Relation = apart | all_around | through

// Only adds the ring if it may pass through the cell.
inline fn View.add(edit self, suspect: Suspect, cell: Cell) -> Relation {
  (ring, start) = (suspect.points, @points.size)
  var earlier = u8(0), last = cell.sides_past(ring[0]), all = last
  var may_meet = cell.sides_past(ring[ring.size - 1]) & last == 0
  @points.push(ring[0])
  for point in ring[1..] {
    sides = cell.sides_past(point)
    if last & sides == 0 {
      may_meet = true
      if last != 0 and sides != 0 { @crossings.push(@points.size) }
    }

    // Of three points in a row that are beyond one side, the middle one makes no difference.
    if earlier & last & sides != 0 { @points.pop() } else { earlier = last }
    @points.push(point)
    (last, all) = (sides, all & sides)
  }

  if may_meet {
    @rings.push(Seen { number: suspect.number, start, end: @points.size, bounds: suspect.bounds })
    return :through
  }

  is_around = all == 0 and winds_around(@points[start..], cell.sample, cell.sample)
  @points.truncate(start)
  if is_around { :all_around } else { :apart }
}

// Returns the axis across a typical edge, if many go right across the cell.
fn View.slant(self) -> Axis {
  if @crossings.size < many_edges { return no_axis }
  end = @crossings[@crossings.size / 2]
  Axis.across(@points[end - 1], @points[end])
}

fn is_inside(probe: Probe, suspect: Suspect) -> Bool {
  suspect.bounds.covers(probe.bounds) and winds_around(suspect.points, probe.start, probe.end)
}

// A ring can rest a corner on another's edge, from inside or outside. So this goes by a point
// that's an endlessly small step from `start` toward `end`.
fn winds_around(ring: [Point], start: Point, end: Point) -> Bool {
  least_above = Int(start.y) + Int(end.y >= start.y)
  var winding = 0, a = ring[ring.size - 1]
  for b in ring {
    rise = Int(b.y >= least_above) - Int(a.y >= least_above)
    if rise != 0 {
      side = if cross(a, b, start) != 0 { cross(a, b, start) } else { cross(a, b, end) }
      if side.sign() == rise { winding += rise }
    }

    a = b
  }

  winding != 0
}
