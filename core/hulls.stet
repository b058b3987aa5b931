// Measures how far a stretch of a border strays, without looking at each of its points every time.
//
// removal.stet can take a long border's points away one by one from the end of a growing stretch,
// and has to measure it for each. But the point that's farthest from a segment is always a corner
// of the convex hull. So a stretch can be covered with a few runs of points whose hulls are known.

import ./ranking { Rank, Ranker }
import ./shapes { Point, cross }

// The shortest runs have this many points, and each level's are twice as long as the last one's.
const least_run = 64

// A shorter stretch is quicker to measure point by point.
const least_stretch = 2048

// Finding a border's hulls takes about as long as looking at all its points this many times.
const hulls_cost = 64

// A hull with more corners than this is measured by the box around it.
const most_corners = 64

// Measures one border. It only finds the hulls once it has spent as long without them.
pub type Gauge { spent: Int = 0, levels: List<List<Hull>> = [] }

pub fn Gauge.new() -> Gauge { Gauge {} }

// Returns what `Ranker.stray` does for the points from `start` to `end`. On a long, smooth curve,
// it may be more, by up to a factor of the square root of 2.
pub fn Gauge.stray(edit self, points: [Point], start: Int, end: Int, edit ranker: Ranker) -> Rank {
  if end - start < least_stretch { return ranker.stray(points[start..end + 1]) }
  if @levels.is_empty() {
    @spent += end - start
    if @spent < hulls_cost * points.size { return ranker.stray(points[start..end + 1]) }
    @levels = levels_of(points)
  }

  (first, last) = ((start + 1) / least_run + 1, end / least_run)
  var corners = points[start..first * least_run].list(), most = 0
  @cover(first, last, hull => {
    if hull.lower.size + hull.upper.size > most_corners {
      most = max(most, hull.box_stray(points[start], points[end]))
    } else {
      corners.extend(hull.lower)
      corners.extend(hull.upper)
    }
  })

  corners.extend(points[last * least_run..end + 1])
  max(most, ranker.stray(corners))
}

// Visits the fewest hulls that cover the shortest runs from `first` up to `end`.
fn Gauge.cover(self, first: Int, end: Int, visit: fn(Hull)) {
  var low = first, high = end
  for level in @levels {
    if low >= high { return }
    if low % 2 == 1 { visit(level[low]) }
    if high % 2 == 1 { visit(level[high - 1]) }
    (low, high) = ((low + 1) / 2, high / 2)
  }
}

fn levels_of(points: [Point]) -> List<List<Hull>> {
  var levels = [points.chunks(least_run).map(run => Hull.of(run.list()))].list()
  while levels.last() is some(shorter) and shorter.size > 1 {
    longer = shorter.chunks(2).map(pair => Hull.of(pair.flat_map(each => each.lower + each.upper)))
    levels.push(longer)
  }

  levels
}

// Counterclockwise, `lower` goes from the leftmost corner to the rightmost, and `upper` comes back.
data Hull { lower: List<Point>, upper: List<Point> }

fn Hull.of(take points: List<Point>) -> Hull {
  points.sort_by_int(point => point.key())
  lower = left_turns(points)
  points.reverse()
  Hull { lower, upper: left_turns(points) }
}

// Returns the path that's left without the points at which it doesn't turn left.
fn left_turns(points: [Point]) -> List<Point> {
  var kept = List<Point>()
  for next in points {
    while kept is [.., before, at] and cross(before, at, next) <= 0 { kept.pop() }
    kept.push(next)
  }

  kept
}

// How far b is beyond a in the direction (dx, dy), times the length of that.
inline fn ahead(a: Point, b: Point, dx: Int, dy: Int) -> i128 {
  i128(Int(b.x) - a.x) * dx + i128(Int(b.y) - a.y) * dy
}

// The most that `ahead` gives for any corner.
fn Hull.reach(self, origin: Point, dx: Int, dy: Int) -> i128 {
  side = if dy > 0 { @upper[..] } else { @lower[..] }
  at = (side.size - 1).partition_point(i => ahead(side[i], side[i + 1], dx, dy) > 0)
  ahead(origin, side[at], dx, dy)
}

// Returns how far the smallest box around the hull that's square with this segment strays from it.
fn Hull.box_stray(self, a: Point, b: Point) -> Rank {
  (dx, dy) = if a == b { (1, 0) } else { (Int(b.x) - a.x, Int(b.y) - a.y) }
  across = F64(max(@reach(a, -dy, dx), @reach(a, dy, -dx)))
  beyond = F64(max(max(@reach(a, -dx, -dy), @reach(b, dx, dy)), 0))
  square = (across * across + beyond * beyond) / (F64(dx) * F64(dx) + F64(dy) * F64(dy))
  square.sqrt().ceil().to_int() else panic("a distance is finite")
}
