// Finds the junctions, which are the points where outlines meet or part. A point is one if two
// visits to it have different neighbors, or an outline turns back there. So all the rings that pass
// a point that isn't a junction follow the same course, in both directions, until they reach one.

import ./bands { Piece }
import ./cleaning { CleanRing }
import ./missing_check { Checker }
import ./shapes { Point }

// Whether each ring stops at just its junctions, or at its leftmost point if it has none.
pub spec fn are_stops(stops: [List<u32>], rings: [CleanRing]) -> Bool {
  passes = rings.flat_map(ring => passes_of(ring.points()))
  stops.size == rings.size and every number, ring in rings {
    points = ring.points()
    all = range_list(0, points.size)
    found = all.filter(at => is_junction(points[at], passes))
    leftmost = all.filter(at => points.all(other => points[at].key() <= other.key()))
    stops[number] == if found.size > 0 { found } else { leftmost }
  }
}

spec data Pass { before: Point, point: Point, after: Point }

spec fn passes_of(ring: [Point]) -> [Pass] {
  range_list(0, ring.size).map(at => Pass {
    before: ring[(at + ring.size - 1) % ring.size],
    point: ring[at],
    after: ring[(at + 1) % ring.size],
  })
}

// Outlines meet or part at a point if it has a third neighbor, and one may also turn back there.
spec fn is_junction(point: Point, passes: [Pass]) -> Bool {
  here = passes.filter(pass => pass.point == point)
  here.any(
    pass => pass.before == pass.after
      or not here.all(
        other => [other.before, other.after].has(pass.before)
          and [other.before, other.after].has(pass.after)
      )
  )
}

// A ring's visit to a junction.
pub data Visit { ring: u32, at: u32 }

// Searches one bin at a time, and keeps its lists for the next.
pub type Finder {
  // The bin's pieces, end to end. Each has the point before it and the point after it, twice over.
  // No ring has a point twice running, so a match can't be followed past the end of a piece.
  trail: List<Point> = [],

  // For each position in the trail: its point's hash, where that point first appears, and if this
  // is that place, whether it's a junction.
  hashes: List<u32> = [],
  first: List<Int> = [],
  is_junction: List<Bool> = [],

  // An open-addressed table of positions in the trail. 0 is an empty slot.
  slots: List<Int> = [],
}

pub fn Finder.new() -> Finder { Finder {} }

const margin = 2

// How many pieces ahead their points are prefetched.
const lookahead = 4

// Adds the visits that these pieces, which are all of one bin's, make to junctions. The checker
// gets all of their edges, but for those that are known to repeat an earlier one.
pub simd fn Finder.search(
  edit self,
  rings: [CleanRing],
  pieces: [Piece],
  edit visits: List<Visit>,
  edit checker: Checker,
) {
  @gather(rings, pieces)
  size = @trail.size
  @hashes.grow_to(size, 0)
  hash_all(@trail, edit @hashes[..size])

  bits = min((3 * size).bit_width(), 32)
  @slots.clear()
  @slots.grow_to(1 << bits, 0)
  @first.grow_to(size, 0)
  @is_junction.clear()
  @is_junction.grow_to(size, false)

  var start = margin
  for piece in pieces {
    @match_piece(start, start + piece.count, bits, edit checker)
    start += piece.count + 2 * margin
  }

  start = margin
  for piece in pieces {
    for i, first in @first[start..start + piece.count] {
      if @is_junction[first] {
        visits.push(Visit { ring: piece.ring, at: u32(piece.start + i) })
      }
    }

    start += piece.count + 2 * margin
  }
}

inline fn Finder.gather(edit self, rings: [CleanRing], pieces: [Piece]) {
  @trail.clear()
  for i, Piece { ring, start, count, .. } in pieces {
    if pieces.get(i + 2 * lookahead) is some(coming) { rings.prefetch(coming.ring) }
    if pieces.get(i + lookahead) is some(coming) {
      for at in 0..min(Int(coming.count) + 8, 64) by 8 {
        rings[coming.ring].points().prefetch(coming.start + at)
      }
    }

    points = rings[ring].points()
    end = Int(start) + count
    before = points[(if start == 0 { points.size } else { Int(start) }) - 1]
    after = points[if end == points.size { 0 } else { end }]
    @trail.extend([before, before])
    @trail.extend(points[start..end])
    @trail.extend([after, after])
  }
}

// It takes two rounds of mixing to keep the points of a regular grid from forming long runs.
inline fn hash_all(points: [Point], edit hashes: [u32]) {
  require hashes.size == points.size

  for i, point in points {
    mixed = (u32.wrap(point.x) *% 0x9e37_79b1) +% (u32.wrap(point.y) *% 0x85eb_ca77)
    hashes[i] = (mixed ^ (mixed >> 15)) *% 0x2c1b_3c6d
  }
}

// Looks up the points from `start` to `end`, and marks those that turn out to be junctions.
inline fn Finder.match_piece(edit self, start: Int, end: Int, bits: Int, edit checker: Checker) {
  (trail, hashes) = (@trail[..], @hashes[..])
  edit slots = @slots[..]
  edit first = @first[..]
  var at = start, new_from = start
  while at < end {
    if hashes.get(at + 8) is some(coming) { slots.prefetch(Int(coming >> (32 - bits))) }
    var slot = Int(hashes[at] >> (32 - bits))
    while slots[slot] != 0 and trail[slots[slot]] != trail[at] {
      slot = (slot + 1) & (slots.size - 1)
    }

    if slots[slot] == 0 { slots[slot] = at }
    earlier = slots[slot]
    first[at] = earlier
    if trail[at - 1] == trail[at + 1] { @is_junction[earlier] = true }
    if earlier == at {
      at += 1
      continue
    }

    step = if trail[at - 1] == trail[earlier - 1] { 1 } else { -1 }
    if trail[at - 1] != trail[earlier - step] or trail[at + 1] != trail[earlier + step] {
      @is_junction[earlier] = true
      at += 1
      continue
    }

    // Two rings run together here. For as long as they do, there's nothing new to learn.
    if new_from < at { checker.add(trail[new_from - 1..at + 1]) }
    var other = earlier + step
    at += 1
    while at < end and trail[at + 1] == trail[other + step] {
      first[at] = first[other]
      (at, other) = (at + 1, other + step)
    }

    new_from = at
  }

  if new_from < end or start == end { checker.add(trail[new_from - 1..end + 1]) }
}

// A ring that meets no other, such as an island, gets its leftmost point as a junction. That
// doesn't depend on where the ring starts, so an enclave and the hole around it choose alike.
// Returns each visit to that point, since a ring may go round twice.
pub fn leftmost(ring: CleanRing) -> List<u32> {
  points = ring.points()
  left = (ring.bounds else panic("a ring has points")).low.x
  var visits = List<u32>()
  for at, point in points {
    if point.x != left { continue }
    if visits.first() is some(best) and points[best].y != point.y {
      if points[best].y < point.y { continue }
      visits.clear()
    }

    visits.push(u32(at))
  }

  visits
}
