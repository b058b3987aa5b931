// Says quickly whether any edges in a band have a missing point. If some do, missing_points.stet
// can then take its time to say which.

import ./missing_points { Course }
import ./shapes { Point }

// Gathers one bin's edges at a time, and keeps its lists for the next.
pub type Checker {
  starts: List<Point> = [],
  ends: List<Point> = [],
  marks: List<F64> = [],
  suspects: List<Suspect> = [],
  counts: List<u8> = [],
}

// `hash` is that of the endless line that the edge is on.
data Suspect { hash: u32, edge: Int }

pub fn Checker.new() -> Checker { Checker {} }

// Adds the edges between these points.
pub inline fn Checker.add(edit self, path: [Point]) {
  @starts.extend(path[..path.size - 1])
  @ends.extend(path[1..])
}

// Returns whether one of the edges passes over a point where another edge along it ends, and
// forgets them all.
pub simd fn Checker.finish(edit self) -> Bool {
  @marks.grow_to(@starts.size, 0.0)
  mark_lines(@starts, @ends, edit @marks[..@starts.size])
  @suspects.grow_to(@starts.size, Suspect { hash: 0, edge: 0 })
  edit suspects = @suspects[..@starts.size]
  for edge, mark in @marks[..suspects.size] {
    bits = if mark < too_long { mark.bits() } else { long_mark(@starts[edge], @ends[edge]) }
    hash = u32(((bits ^ (bits >> 32)) *% 0x9e37_79b9_7f4a_7c15) >> 32)
    suspects[edge] = Suspect { hash, edge }
  }

  // Most edges are the only one on their line. Each sieve goes by other bits of the hashes.
  some_left = sieve(edit suspects, 0, edit @counts)
  count = sieve(edit suspects[..some_left], 16, edit @counts)
  has_miss = any_miss(suspects[..count], @starts, @ends)
  @starts.clear()
  @ends.clear()
  has_miss
}

// An edge is short if it's less than this wide and high.
const short = 1 << 20
const too_long = F64.max_value()

// Returns a number that's the same for any two short edges on one line, and seldom for others. It's
// where the line crosses an axis through a far-off point. Everything up to the division is exact,
// and equal fractions round alike.
inline fn mark_of(x: F64, y: F64, dx: F64, dy: F64) -> F64 {
  longer = if dx.abs() >= dy.abs() { dx } else { dy }
  crossing = (dx * (y + 1_327_217_885.0) - dy * (x - 2_027_808_487.0)) / longer

  // Adding 0 turns -0 into 0.
  if longer.abs() < F64(short) { crossing + 0.0 } else { too_long }
}

inline fn mark_lines(starts: [Point], ends: [Point], edit marks: [F64]) {
  require ends.size == starts.size, marks.size == starts.size

  for i in 0..marks.size {
    (x, y) = (F64(starts[i].x), F64(starts[i].y))
    marks[i] = mark_of(x, y, F64(ends[i].x) - x, F64(ends[i].y) - y)
  }
}

// A long edge may be on a line that has short ones too, so it goes by the line's shortest step.
fn long_mark(start: Point, end: Point) -> u64 {
  course = Course.of(start, end)
  mark = mark_of(F64(start.x), F64(start.y), F64(course.dx), F64(course.dy))
  if mark < too_long { mark.bits() } else { u64(course.fingerprint()) }
}

// Moves to the front each suspect that has the same hash as another, and a few more besides.
// Returns how many those are.
inline fn sieve(edit suspects: [Suspect], turn: Int, edit counts: List<u8>) -> Int {
  shift = 32 - min((8 * suspects.size).bit_width(), 31)
  counts.clear()
  counts.grow_to(1 << (32 - shift), 0)
  for suspect in suspects {
    edit count = counts[suspect.hash.rotate_left(turn) >> shift]
    count = ((count & 1) << 1) | 1
  }

  var kept = 0
  for i in 0..suspects.size {
    suspect = copy suspects[i]
    suspects[kept] = suspect
    kept += counts[suspect.hash.rotate_left(turn) >> shift] >> 1
  }

  kept
}

// An edge, with how far along its line its lower end is in the low half of `key`.
data Span { key: Int, high: i32, edge: Int }

fn any_miss(suspects: [Suspect], starts: [Point], ends: [Point]) -> Bool {
  var spans = suspects.map(suspect => {
    (start, end) = (starts[suspect.edge], ends[suspect.edge])
    (a, b) = if start.x == end.x { (start.y, end.y) } else { (start.x, end.x) }
    key = Int(i32.wrap(suspect.hash)) * (1 << 32) + (Int(min(a, b)) + (1 << 31))
    Span { key, high: max(a, b), edge: suspect.edge }
  })

  // Nearly all the edges on a line are either apart or the same.
  spans.sort_by_int(span => span.key)
  var first = 0, at = 1
  while at < spans.size {
    (earlier, span) = (spans[at - 1], spans[at])
    if span.key >> 32 != earlier.key >> 32 { first = at }
    low = (span.key & 0xffff_ffff) - (1 << 31)
    if first == at or earlier.high <= low or is_same(earlier.edge, span.edge, starts, ends) {
      at += 1
      continue
    }

    // The edges have one hash, but that doesn't make it certain that they're on one line.
    at = spans.partition_point(other => other.key >> 32 <= span.key >> 32)
    lines = spans[first..at].map(each => [starts[each.edge], ends[each.edge]].list())
    if missing_points.find(lines) is not none { return true }
  }

  false
}

fn is_same(a: Int, b: Int, starts: [Point], ends: [Point]) -> Bool {
  (starts[a], ends[a]) == (starts[b], ends[b]) or (starts[a], ends[a]) == (ends[b], starts[b])
}
