// Divides a map into upright bands. Outlines can only meet within a band, so each can be searched
// by itself, on any core, with tables that are small enough to stay in the processor's cache.

import parallel

import ./cleaning { CleanRing }
import ./shapes { Point }
import ./workload

// `count` points of a ring, from `start` on, that are all in one band. With no points, it stands
// for the edge that leads to `start`, which crosses the band without stopping.
pub data Piece { ring: u32, start: u32, count: u32, bin: u32 }

// A band is about this many times as wide as the average edge, so few edges leave theirs.
pub const edges_across = 64

// Bands are dealt out in turn to bins, which get about this many points each.
const bin_points = 16_384

// Returns the pieces of all the rings, in the order of their bins.
pub fn divide(
  rings: [CleanRing],
  across: Int = edges_across,
  per_bin: Int = bin_points,
) -> List<Piece> {
  points = rings.sum(ring => ring.points().size)
  width = F64(across) * rings.sum(ring => ring.travel) / F64(max(points, 1))
  shift = min((width.to_int() else panic("an edge is less than 2^32 wide")).bit_width(), 31)
  bins = 1 << (points / per_bin).bit_width()
  cuts = workload.batches(rings.size, 64, ring => rings[ring].points().size)
  found = parallel.filled_by(cuts.size - 1, k => {
    var pieces = List<Piece>()
    for ring in cuts[k]..cuts[k + 1] {
      add_pieces(edit pieces, u32(ring), rings[ring].points(), shift, bins)
    }

    pieces
  })

  var places = List.filled(bins, 0), total = 0
  for pieces in found {
    for piece in pieces { places[piece.bin] += 1 }
  }

  for edit place in places { (place, total) = (total, total + place) }
  var sorted = List.filled(total, Piece { ring: 0, start: 0, count: 0, bin: 0 })
  for pieces in found {
    for piece in pieces {
      sorted[places[piece.bin]] = piece
      places[piece.bin] += 1
    }
  }

  sorted
}

simd fn add_pieces(edit pieces: List<Piece>, ring: u32, points: [Point], shift: Int, bins: Int) {
  require 0 <= shift <= 31

  var start = 0, previous = points[points.size - 1].x >> shift
  while start < points.size {
    band = points[start].x >> shift
    for crossed in (Int(min(band, previous)) + 1)
        ..min(max(band, previous), Int(min(band, previous)) + 1 + bins) {
      pieces.push(Piece { ring, start: u32(start), count: 0, bin: u32(crossed & (bins - 1)) })
    }

    count = points[start..].find_where(point => point.x >> shift != band) else (points.size - start)
    pieces.push(Piece {
      ring,
      start: u32(start),
      count: u32(count),
      bin: u32(Int(band) & (bins - 1)),
    })

    (start, previous) = (start + count, band)
  }
}
